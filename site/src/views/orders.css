.orders { display: grid; grid-template-columns: repeat(auto-fill, minmax(14.8rem, 1fr)); gap: 0.6rem }
.alert { margin-bottom: 0.6rem }

.key { display: flex; gap: 0.75rem; margin-inline-end: 0.5rem }
.key small::before { content: ""; display: inline-block; width: 0.6rem; height: 0.6rem; margin-inline-end: 0.3rem; border-radius: 2px }
.finished::before { background: var(--finished) }
.expected::before { background: var(--expected) }
.short::before { background: var(--destructive) }
