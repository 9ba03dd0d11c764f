.stages {
  display: grid;
  grid-template-columns: repeat(6, minmax(12.2rem, 1fr));
  gap: 0.5rem;
  position: relative;
  overflow-x: auto;
}

.stage { display: flex; flex-direction: column; padding: 0.5rem; border-radius: 12px; background: var(--well) }
.stage[data-stage="dyeing"] { background: light-dark(#dde5f3, #131a29) }

.stage > header { display: grid; grid-template-columns: 1fr auto; align-items: baseline; line-height: 1.25; padding: 0.15rem 0.3rem 0.5rem }
h3 { font-size: 1.1rem }
.total, .lines { text-align: end }
[lang="pt"] { font-style: italic }

/* These restyle the list, the rows and the handles of extra/sortable. */
.lots { flex: 1; min-height: 10rem }
.lots > :global(li) { position: relative; padding: 0.55rem; border: 0; border-radius: 9px; background: var(--sheet); box-shadow: var(--lift) }
.lots > :global(li > button) { position: absolute; inset: 0.1rem 0 auto auto }
.lots > :global(li.sortable-gap) { border: 2px dashed var(--ring); background: none; box-shadow: none }
