.loss { display: grid; gap: 0.15rem; width: 8rem; padding-block: 0.25rem }
.meter { overflow: hidden; border-radius: 3px; background: var(--well) }
.meter div { height: 0.45rem; background: var(--destructive) }

.borrowed strong { font-weight: 400 }
.borrowed .meter div { background: var(--input) }
