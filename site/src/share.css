.share { position: relative; display: flex; flex: 1; gap: 0.4rem; min-width: 0 }
input { flex: 1; width: 0; text-overflow: ellipsis }

/* It hangs under the button, so that nothing moves when it appears. */
small {
  position: absolute;
  inset: calc(100% + 0.2rem) 0 auto auto;
  z-index: 1;
  border-radius: 0.4rem;
  color: var(--background);
  background: var(--foreground);
}
small:not(:empty) { padding: 0.15rem 0.5rem }
