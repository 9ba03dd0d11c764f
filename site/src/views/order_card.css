.order {
  display: flex;
  flex-direction: column;
  gap: 0.55rem;
  padding: 0.7rem 0.8rem 0.8rem;
  border-top: 3px solid var(--primary);
  border-radius: 10px;
  background: var(--sheet);
  box-shadow: var(--lift);
}
.order[data-tone="danger"] { border-color: var(--destructive) }
.order[data-tone="warning"] { border-color: var(--warning-mark) }
.order[data-tone="success"] { border-color: var(--success-mark) }

header { display: flex; align-items: center; gap: 0.6rem; line-height: 1.3; overflow-wrap: anywhere }
h3 { font-size: 1.15rem; line-height: 1.2 }
.facts { display: flex; flex-wrap: wrap; align-items: center; justify-content: space-between }
.badge { font-weight: 600 }

.gauges { display: grid; grid-template-columns: auto 1fr auto; align-items: center; gap: 0 0.5rem }
.caption { grid-column: 1 / -1; font-size: 0.68rem }
.caption, .figures { text-align: end }

.bar {
  position: relative;
  height: 0.6rem;
  overflow: hidden;
  border-radius: 3px;
}
.bar.short { background: var(--destructive) }
.bar div { position: absolute; inset: 0 auto 0 0; transition: width 0.5s }
.expected { background: var(--expected) }
.finished { background: var(--finished) }

.advice { flex: 1; font-size: 0.82rem; line-height: 1.35 }
[data-tone="danger"] .advice { font-weight: 600 }

footer { display: flex; gap: 0.4rem }
footer button { flex: 1 1 auto }
