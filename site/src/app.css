.masthead {
  display: flex;
  align-items: center;
  gap: 0.75rem;
  padding: 0.6rem 1.25rem;
  background: #17367d url(/tile.svg) 0 0 / 64px;
  color: #fff;
}
.logo { display: flex }
hgroup { flex: 1; gap: 0 }
h1 { font-size: 1.4rem; line-height: 1.15 }
.today { margin: 0; color: #c9d7f5; font-size: 0.8rem }
.sample { color: #e3ebfb }
.sample button { color: #ffd97a }

main { max-width: 110rem; margin: auto; padding: 0.25rem 1.25rem 2rem }
.screen { margin: 0; padding: 0 }

@media (max-width: 40rem) {
  .masthead, main { padding-inline: 0.75rem }
  .masthead { flex-wrap: wrap; gap: 0.25rem 0.5rem }
  .sample { order: 1; flex-basis: 100% }
  .logo { display: none }
  h1 { font-size: 1.1rem }
}
