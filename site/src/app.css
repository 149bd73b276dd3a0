.bistro {
  display: grid;
  align-content: start;
  gap: 0.6rem;
  max-width: 110rem;
  min-height: 100dvh;
  margin: auto;
  padding: 0.7rem 1.2rem;
  background: var(--wall);
  outline: none;
}

header { display: flex; flex-wrap: wrap; align-items: center; gap: 0.4rem 1rem }
h1 { margin: 0 auto 0 0; color: var(--paper); font: bold 2rem/1.2 var(--font-heading) }
h1 span { color: var(--gold) }
h1 small { font-size: 0.62em; font-style: italic; font-weight: normal }

main { display: grid; grid-template-columns: minmax(0, 1fr) 22rem; gap: 1.2rem }
.floor-side, .desk { display: flex; flex-direction: column; gap: 0.6rem }

/* A review can make the desk taller than the window, and the room stays in sight beside it. */
.floor-side { position: sticky; top: 0.7rem; align-self: start }

.actions { display: flex; gap: 0.5rem }
.actions button { flex: auto; padding-inline: 0.4rem }

@media (max-width: 960px) {
  .bistro { grid-template-columns: minmax(0, 1fr); padding: 0.5rem }
  header { gap: 0.3rem 0 }
  h1 { font-size: 1.5rem }
  main { display: flex; flex-direction: column; gap: 0.5rem }
  .floor-side, .desk { display: contents }
  .score { order: -1 }
}
