@import "stet/look";

/* The blue is that of Portuguese tiles. Each view has the rest of its styles beside it. */
@palette { color: #1f4aa8; gray: warm }

:root {
  --font-heading: "Iowan Old Style", "Palatino Linotype", Georgia, serif;
  --paper: light-dark(#f7f3ea, #11100e);
  --well: light-dark(#eee8da, #191714);
  --sheet: light-dark(#fff, #221f1c);
  --finished: light-dark(#1f4aa8, #8fb2f5);
  --expected: light-dark(#b4c8ec, #3d527d);
  --undyed: #eadfc6;
  --lift: 0 1px 2px rgb(60 40 0 / 0.12);
}

:root:has(:modal) { overflow: hidden }

html, body { background: var(--paper); font-variant-numeric: tabular-nums }
h1, h2, h3, h4, p { margin: 0 }
h2, h3 { font-family: var(--font-heading) }
small:not(.danger, .warning, .success) { color: var(--muted-foreground) }

.section-heading {
  display: flex;
  flex-wrap: wrap;
  align-items: center;
  gap: 0.25rem 0.75rem;
  margin: 1rem 0 0.6rem;
}
.section-heading h2 { font-size: 1.35rem }
.section-heading p { flex: 1 1 16rem; color: var(--muted-foreground) }

.panel { padding: 1rem 1.25rem; border-radius: 12px; border: 1px solid var(--border); background: var(--background) }

input:user-invalid { border-color: var(--destructive) }

.dialog-heading { display: flex; align-items: center; justify-content: start; gap: 0.75rem; overflow-wrap: anywhere }
.dialog-heading h2 { font-size: 1.4rem }

dialog .stack { outline: none; scroll-margin: 2rem }
dialog h3 { margin-bottom: -0.5rem; font-size: 1.15rem }
dialog.roomy { width: min(44rem, 100vw - 1rem); max-width: none }

fieldset { min-width: 0; margin: 0; padding: 0; border: 0 }
legend { padding: 0; font-weight: 600; font-size: 1rem }

.size-fields { display: grid; grid-template-columns: repeat(3, minmax(0, 1fr)); gap: 0.6rem; align-items: start }
.size-fields + small { margin-top: -0.75rem }
.size-fields input { width: 100%; min-width: 0 }

.turns { display: grid; grid-template-columns: repeat(auto-fit, minmax(min(15rem, 100%), 1fr)); gap: 0.4rem }
.turns legend { margin-bottom: 0.4rem }
.turn > strong { flex: 1 }
.turn > small { flex: none; width: auto; margin: 0; padding: 0 }

.choices { display: grid; gap: 0.4rem }
.choice, .turn {
  display: flex;
  flex-wrap: wrap;
  align-items: center;
  gap: 0.25rem 0.5rem;
  width: auto;
  padding: 0.6rem 0.75rem;
  border: 1px solid var(--border);
  border-radius: 9px;
  cursor: pointer;
}
:is(.choice, .turn):has(:checked) { border-color: var(--ring); box-shadow: 0 0 0 1px var(--ring) }
.choice > strong { flex: 1 1 12rem }
.choice > small, .choice > div { flex-basis: 100%; margin: 0; padding: 0 }

/* At the bottom of a phone, a toast would cover the buttons of the next dialog. */
@media (max-width: 64rem) {
  .toasts { --toasts-inset: 3.5rem 0.5rem auto auto }
}
