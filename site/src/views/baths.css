.baths { display: grid; grid-template-columns: repeat(auto-fill, minmax(min(22rem, 100%), 1fr)); gap: 0.75rem }
.bath { display: flex; flex-direction: column; overflow: hidden; border-radius: 12px; background: var(--sheet); box-shadow: var(--lift) }

/* Each lot hangs above the dye, and is lowered into it once it reaches the dyehouse. */
.line { display: flex; align-items: start; justify-content: center; gap: 1rem; height: 5.25rem }
.line div::before { content: ""; display: block; height: 1rem; margin: 0 0 -0.2rem 1.7rem; border-left: 2px solid var(--input) }
.line .dipped::before { height: 3rem }
.dye {
  height: 2.75rem;
  opacity: 0.88;
  mask: radial-gradient(circle at 50% -0.55rem, transparent 1.05rem, #000 1.1rem) 0 0 / 1.9rem 100%;
}

.bath header { display: flex; align-items: center; justify-content: space-between; padding: 0.8rem 1rem 0.4rem }
h3 { font-size: 1.25rem }
.list { flex: 1; align-content: start; margin: 0 1rem }
.last-call { padding: 0.6rem 1rem 0.9rem; font-weight: 600 }
