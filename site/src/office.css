.office { flex: 1; display: grid; grid-template-columns: minmax(0, 1fr); align-content: start }
.picture { display: grid; overflow: auto }
svg.diagram { contain: size; width: 100%; height: 100% }

.sheet { display: grid; gap: 1rem; align-content: start; padding: 1rem; background: var(--paper) }
h2 { margin: 0; font: 700 1.6rem var(--font-heading) }

@media not (min-width: 56rem) {
  .office { grid-template-rows: auto 1fr; align-content: stretch }
  .picture { min-height: 35dvh }
}

/* With room for both side by side, the fields scroll and the picture stays in sight. */
@media (min-width: 56rem) {
  .office { flex: 1 0 16rem; grid-template: 100% / minmax(0, 1fr) 25rem; contain: size; margin-top: 0.5rem }
  .sheet { overflow-y: auto; border-start-start-radius: 0.75rem }
}
