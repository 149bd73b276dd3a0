.scoreboard { display: grid; grid-template-columns: 1fr 1fr; gap: 0.5rem }

.waiter {
  display: flex;
  align-items: center;
  gap: 0.6rem;
  padding: 0.4rem 0.6rem;
  border: 2px solid transparent;
  border-radius: 14px;
  background: var(--panel);
  transition: border-color 0.3s;
}
.on-duty { border-color: var(--gold) }
.name { font-weight: 600; line-height: 1.2 }
.tips { white-space: nowrap }
.tips b {
  display: inline-block;
  color: var(--gold);
  font: bold 1.9rem/1 var(--font-heading);
  animation: clink 0.5s;
}
@keyframes clink { 40% { scale: 1.4 } }

.portrait { flex: none; width: 3.3rem; border-radius: 50%; background: var(--waiter) }
.bow-tie { fill: var(--waiter) }
.features { fill: none; stroke: #2a1c14; stroke-width: 1.8; stroke-linecap: round }

.supply { grid-column: span 2; display: flex; align-items: center; gap: 3px }
.swaps-left { flex: none; width: 6.6rem; font-size: 0.9rem }
.ticket { flex: 1; height: 1rem; border-radius: 2px; background: var(--paper); transition: 0.4s }
.spent { opacity: 0.15; scale: 1 0.5 }

.loops {
  display: flex;
  flex-wrap: wrap;
  justify-content: center;
  gap: 0.2rem 1.2rem;
  min-height: 1.4rem;
  margin: 0;
  padding: 0;
  font-size: 0.9rem;
}
.loops li { display: flex; align-items: center; gap: 2px; margin: 0; color: var(--loop) }
.loops span { margin-left: 0.3rem }
.bead { width: 0.55rem; height: 0.55rem; border-radius: 50%; background: var(--loop) }

@media (max-width: 960px) {
  .portrait { width: 2.6rem }
  .waiter { padding-block: 0.1rem }
  .loops { min-height: 3rem; align-content: center }
}
