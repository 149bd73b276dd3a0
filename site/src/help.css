.help { width: min(38rem, 100vw - 1.5rem); max-width: none }
h2, h3 { margin: 0; color: var(--gold); font-family: var(--font-heading); font-style: italic; outline: none }
h2 { font-size: 1.6rem }
h3 { font-size: 1.15rem }
p, ul { margin: 0.3rem 0 0.9rem }

.example { display: flex; align-items: center; justify-content: center; gap: 0.3rem; margin-top: 0.8rem }
.word {
  padding: 0.3em 0.6em;
  border-radius: 1em;
  background: var(--paper);
  color: var(--ink);
  font: bold clamp(0.8rem, 3.8vw, 1.3rem) var(--font-heading);
}
.right { background: var(--you); color: white }
mark { padding: 0 0.15em; border-radius: 0.3em; background: var(--gold); color: inherit }
