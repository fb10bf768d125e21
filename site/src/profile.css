header { display: grid; grid-template-columns: 60px 1fr auto; align-items: center; gap: 12px }
header button { align-self: start }
.picture { padding: 2px 4px 6px; border-radius: 10px; background: #21403f }
b { color: var(--rose) }

.wishes { display: flex; gap: 6px; margin: 0; padding: 0; list-style: none }
.wishes li { flex: auto; margin: 0; padding: 3px 4px; border-radius: 8px; background: #fbe6e4; text-align: center }

.ranking { margin: 0 -6px; padding: 0; list-style: none }
.ranking li { display: grid; grid-template-columns: 32px auto 1fr auto; align-items: center; gap: 8px; margin: 0; padding: 0 6px 3px; border-radius: 8px }
.ranking small { color: var(--ink); text-align: end }
.ranking .partner { background: #fbe6e4 }
.absent :is(small, b, .tag) { color: #7d6e6a; font-weight: 400 }
.absent small { font-style: italic }
