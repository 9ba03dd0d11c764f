.sum { margin-bottom: 0.6rem; font-size: 1.1rem; word-spacing: 0.2em }
.sum span { white-space: nowrap }
.sum strong { font: 700 2.2rem var(--font-heading) }

.good { color: var(--finished) }
.rejected { color: var(--destructive) }
.unfinished { color: light-dark(#7d6a36, #d5c28f) }

.shares { display: flex; height: 1rem; overflow: hidden; border-radius: 5px; background: var(--well) }
.shares div { background: currentColor }
.shares .unfinished { background: #e0cfa4 }
