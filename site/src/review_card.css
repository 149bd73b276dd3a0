.review { padding: 0.6rem 0.9rem 0.8rem; border-radius: 14px; background: var(--panel) }
h2 { margin: 0; font: italic bold 1.1rem var(--font-heading) }
p { margin: 0.2rem 0 0; line-height: 1.35 }
.summary { font-weight: 600 }
.spinner { margin-right: 0.5rem }

ol { margin: 0; padding: 0; list-style: none }
.slip { margin: 0.6rem 0 0; padding-top: 0.4rem; border-top: 1px solid var(--accent) }
.row { margin-top: 0.4rem }
.turning-point { color: var(--gold); font-weight: 600 }
