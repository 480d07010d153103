.panel { width: min(56rem, 100vw - 1.5rem); max-width: none; background: var(--paper) }
.panel :global(:is(table, tr, th, td)) { background: var(--paper) }
header { display: flex; align-items: center; justify-content: space-between; margin-bottom: 0.75rem }
h2 { margin: 0; font: 700 1.6rem var(--font-heading) }
