fieldset { display: grid; gap: 0.5rem; min-width: 0; margin: 0; outline: none }
legend { font: 700 1.1rem var(--font-heading) }
label { gap: 0.1rem; margin: 0; font-size: 0.875rem }

.line, .removable { display: flex; align-items: end; gap: 0.4rem }
.removable { gap: 0 }
small { padding-bottom: 0.5rem }
fieldset label { flex: none; width: 4.4rem; white-space: nowrap }
fieldset label.shape { flex: 1; min-width: 0; max-width: 9rem }
fieldset :is(input, select) { width: 100%; min-width: 0 }

/* The status bar lies over the bottom of the window, and would hide what Tab has reached. */
input, select, button { scroll-margin-bottom: 12rem }

/* On a phone, two warnings with long names make it much taller. */
@media (max-width: 44rem) {
  input, select, button { scroll-margin-bottom: clamp(12rem, 50dvh, 20rem) }
}
