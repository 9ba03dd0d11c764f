.washing-line { display: flex; margin: 0; overflow-x: auto; list-style: none }
li { display: grid; flex: 1 0 8.5rem; align-content: start; margin: 0; border-top: 2px solid var(--input); text-align: center }

.pegged { position: relative; justify-self: center; height: 4.75rem; transform-origin: 66% 0; transition: rotate 0.4s }
.pegged::before { content: ""; position: absolute; inset: -0.5rem auto auto 61%; width: 5px; height: 1.1rem; border-radius: 2px; background: #c29a5b }
li:hover .pegged { rotate: 10deg }
