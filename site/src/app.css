.game {
  min-height: 100dvh;
  display: flex;
  flex-direction: column;
  background: linear-gradient(var(--sky), var(--horizon) 65%);
}

.top { display: flex; align-items: center; gap: 0.25rem; padding: 0.6rem 1.25rem 0 }
h1 { margin: 0 auto 0 0; font-size: 1.15rem; font-style: italic; white-space: nowrap }

main { flex: 1; display: flex; flex-direction: column }
hgroup { max-width: 62rem; margin: 0 auto; padding: 0 1rem; text-align: center }
h2 { margin: 0; font: 700 1.9rem/1.2 var(--font-heading); white-space: pre-wrap; overflow-wrap: anywhere }
hgroup p { margin: 0.1rem 0 0; color: inherit; text-wrap: balance }
.design-tools { display: flex; gap: 0.4rem; width: min(34rem, 100% - 1.5rem); margin: 0.4rem auto 0 }

.bad-link { align-items: center; justify-content: center; gap: 1rem; padding: 1rem; text-align: center }
.bad-link p { margin: 0 }

/* The title moves up into the top bar, where a long name has to keep clear of the buttons. */
@media (min-width: 76rem) {
  hgroup { margin-top: -1.9rem; pointer-events: none }
  hgroup h2 { max-width: calc(100vw - 50rem); margin-inline: auto }
}

@media (max-width: 44rem) {
  .top { gap: 0; padding: 0.5rem 0.5rem 0.5rem 0.9rem }
  h1 { font-size: 1rem }
  h2 { font-size: 1.35rem }
  hgroup p { font-size: 0.875rem }
}
