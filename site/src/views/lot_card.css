.lot { display: grid; flex: 1; gap: 0.45rem; min-width: 0 }

header { display: flex; align-items: start; gap: 0.5rem; min-width: 0 }
header div { min-width: 0; line-height: 1.3 }
h4 { font: 600 0.95rem/1.2 var(--font-sans) }

/* The padding keeps the badge clear of the card's handle. */
.title { display: flex; flex-wrap: wrap; align-items: center; gap: 0 0.25rem; padding-right: 1rem }
.badge { padding: 0 0.3rem; min-height: 0; font-size: 0.68rem }
.customer { display: block; overflow: hidden; text-overflow: ellipsis; white-space: nowrap }

dl { display: grid; grid-template-columns: repeat(3, 1fr); gap: 2px; margin: 0; text-align: center }
dl div { padding: 0.2rem 0; border-radius: 4px; background: var(--paper) }
dt { font-size: 0.68rem; color: var(--muted-foreground) }
dd { margin: 0; font-weight: 600 }
.zero dd { font-weight: 400; color: var(--muted-foreground) }

.lot > .wait { padding: 0.1rem 0.3rem; border: 1px dashed var(--input); border-radius: 4px; color: var(--foreground); text-align: center }

.booking { display: flex; align-items: center; justify-content: space-between; min-height: 1.65rem; margin-block: -0.25rem }
.timing.danger, .timing.warning { font-weight: 600 }

footer { display: flex; gap: 0.25rem }
footer button { flex: 1 1 auto }
