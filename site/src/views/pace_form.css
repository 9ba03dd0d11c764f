form { display: flex; flex-flow: row wrap; align-items: end; gap: 0.75rem; max-width: none }
label { flex: 1 1 8rem }
input { width: 100%; min-width: 0 }
small { flex-basis: 100% }
button { align-self: end }

/* A bad number of lines reads as a blank one, so there may be nothing to save, and no other sign. */
form:not(:has(.lines:invalid)) .refusal { display: none }
