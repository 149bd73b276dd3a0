h2 { margin: 0; color: var(--gold); font: italic bold 1.4rem var(--font-heading) }
small { color: var(--muted-foreground) }
.taken { margin: 0.5rem 0 0; font-size: 0.9rem }
.refusal { margin: 0 }
.refusal:not(:empty) { margin-top: 0.5rem; padding: 0.5rem 0.7rem; border-radius: 8px; background: #5c2420 }
