h2 { margin: 0; font: italic bold 1.1rem var(--font-heading) }

.order-pad {
  display: flex;
  flex: 1 1 0;
  flex-direction: column;
  min-height: 8rem;
  border-radius: 4px 4px 14px 14px;
  background: var(--paper);
  color: var(--ink);
  overflow: hidden;
}
.order-pad h2 { padding: 0.5rem 0.8rem; border-bottom: 2px dashed #cdbf9f; color: inherit }
.order-pad p { margin: 0; padding: 0.8rem; color: var(--faded-ink) }

ol { margin: 0; padding: 0; list-style: none; overflow-y: auto; color-scheme: light }
li { margin: 0; border-bottom: 1px solid #e6dabd }

.line {
  display: grid;
  grid-template-columns: 1.4rem 1fr auto;
  align-items: baseline;
  gap: 0.3rem;
  width: 100%;
  padding: 0.3rem 0.8rem;
  border-radius: 0;
  color: inherit;
  line-height: 1.3;
  text-align: left;
  outline-offset: -2px;
}
.line:hover { background: #f1e5c6 }
.line[aria-pressed="true"] { background: #ffe08f }
.line b { color: var(--waiter) }
.line small { display: block }
.line small, .count { color: var(--faded-ink) }

/* In a review the pad has room for every line, so that no cost is scrolled out of sight. */
.order-pad.reviewed { flex: 1 0 auto; max-height: none }
.line .cost {
  padding: 0.05rem 0.45rem;
  border-radius: 1rem;
  background: var(--ink);
  color: var(--paper);
  font-size: 0.85em;
}

.sacrifices {
  flex: none;
  max-height: 13rem;
  padding: 0.6rem 0.9rem 0.8rem;
  border-radius: 14px;
  background: #4d181d;
  overflow-y: auto;
}
blockquote {
  margin: 0.4rem 0 0.5rem;
  padding: 0;
  border: 0;
  color: var(--paper);
  font: 1.05rem/1.3 var(--font-heading);
}

@media (max-width: 960px) {
  .order-pad { flex: none; max-height: 20rem }
  .sacrifices { max-height: none }
}
