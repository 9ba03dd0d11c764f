.rates { display: grid; grid-template-columns: repeat(auto-fit, minmax(6.2rem, 1fr)); gap: 0.4rem; margin: 0 }
.rates div { padding: 0.5rem 0.6rem; border-radius: 8px; background: var(--paper) }
dd { display: grid; margin: 0 }
dd strong { font-size: 1.25rem }
