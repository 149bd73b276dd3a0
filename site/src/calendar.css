.calendar button { gap: 0.2rem; padding-inline: 0.6rem }
.mark { color: var(--gold) }
.mark.starred { fill: var(--gold) }

.evening { padding: 0.6rem 0.9rem 0.7rem; border-radius: 14px; background: var(--panel) }
h2 { margin: 0; font: italic bold 1.1rem var(--font-heading) }
p { margin: 0.2rem 0 0; line-height: 1.35 }

.result { box-shadow: inset 0 0 0 2px var(--gold); animation: arrive 0.5s }
.result h2 { color: var(--gold); font-size: 1.6rem }
.result button { width: 100%; margin-top: 0.5rem }
@keyframes arrive { from { scale: 0.9; opacity: 0 } }

@media (max-width: 960px) {
  .calendar { order: 1; display: flex; width: 100% }
  .calendar button { flex: auto; position: relative; min-width: 0; padding-inline: 0.1rem }
  .mark { position: absolute; top: 1px; right: 1px; width: 0.7rem; height: 0.7rem }
}
