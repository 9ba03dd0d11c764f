.axis, .track { position: relative; height: 2.1rem }
.axis { margin-inline: calc(0.75rem + 1px) }
.axis:has(.year) { height: 3rem }
.axis small { position: absolute; display: grid; justify-content: center; text-align: center; font-size: 0.72rem; line-height: 1.3 }

.track { border-radius: 5px; background: var(--paper) }
.track > div { position: absolute; inset-block: 0 }

.shared-bath { background: var(--expected) }
.deadline { width: 2px; margin-left: -2px; background: var(--destructive) }

.track > .span {
  container-type: inline-size;
  display: grid;
  place-content: center;
  inset-block: 0.3rem;
  border-inline: 1px solid transparent;
  border-radius: 5px;
  background: #e0cfa4 padding-box;
  color: #3c3115;
  font-size: 0.72rem;
  font-weight: 600;
  transition: left 0.25s, width 0.25s;
}
.track > .span[data-step="dyeing"] { background-color: #1f4aa8; color: #fff }
.track > .span[data-step="waiting"] { background: none; color: var(--muted-foreground); outline: 1px dashed; outline-offset: -2px }

@container (width < 2.3rem) {
  .span span { font-size: 0; display: block }
  .span span::first-letter { font-size: 0.72rem }
}

.key { display: flex; flex-wrap: wrap; gap: 0 1.25rem }
.key span { display: flex; align-items: center; gap: 0.4rem }
.key i { height: 0.9rem }
.key .shared-bath { width: 0.9rem }
