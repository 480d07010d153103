footer {
  position: sticky;
  bottom: 0;
  display: grid;
  grid-template-columns: minmax(6.2rem, auto) 1fr auto;
  align-items: center;
  gap: 0.4rem 1rem;
  min-height: 5.5rem;
  padding: 0.4rem 1.25rem;
  background: var(--paper);
}
p { margin: 0; line-height: 1.3 }

.count { display: grid; white-space: nowrap }
.count strong { font: 700 1.45rem/1.1 var(--font-heading) }
.news { font-weight: 600 }
.detail { font-size: 0.875em; color: var(--muted-foreground) }
.buttons { display: flex; gap: 0.35rem; justify-content: end }

/* The words have room kept for them, so that the picture doesn't jump as they change. */
@media (max-width: 68rem) {
  footer { grid-template-columns: auto 1fr; padding: 0.6rem 0.9rem }
  .words { grid-area: 1 / 1 / 2 / 3; min-height: 3.8rem }
}

@media (max-width: 44rem) {
  .words { min-height: 6rem; font-size: 0.9rem }
  .count strong { font-size: 1.15rem }
  footer:not(.office) .count small { contain: inline-size; white-space: normal; font-size: 0.85rem; line-height: 1.1 }
  footer { column-gap: 0.25rem }
  .buttons { gap: 0.2rem; flex-wrap: wrap }
  button { gap: 0.2rem; padding-inline: 0.55rem }
}

@media (max-height: 40rem) {
  footer { position: static }
}

/* The office's bar lies over its fields, and stays in sight since it says why an edit is refused. */
.office { position: sticky; border-top: 1px solid var(--border) }
.office .words { min-height: 0 }
.warning { overflow-wrap: anywhere }
.warning bdi { font-weight: 600; white-space: pre-wrap }
.office .count span { font-size: 0.8rem; color: var(--muted-foreground) }
.office .count small { font: 700 1.15rem/1.1 var(--font-heading); color: inherit }

/* A number is refused in the middle of a press, which would miss its button if the bar changed
   height. So a reason keeps the room of the words that it replaces, and has two lines on a phone. */
.office .news { display: grid }
.office .news::after { content: attr(data-room); visibility: hidden }
.office .news::after, .office .news span { grid-area: 1 / 1 }

@media (max-width: 44rem) {
  .office .news { min-height: 2.7em }
}

@media (min-width: 68.01rem) {
  .office { grid-template-columns: 10rem 1fr auto }
}
