header { display: flex; align-items: center; gap: 4px }
h2 { flex: 1; outline: none; scroll-margin-top: 24px }
p { margin: 0 }

.morals { display: grid; gap: 6px; margin-top: 4px; color: var(--rose); font: italic 700 1.15rem / 1.2 var(--font-heading) }
.spinner { margin-inline-end: 8px }
.supposing { margin: 6px 0 10px; color: #5d4a48; font-size: 0.85rem }

.choices { margin-inline: -16px; border: 0; background: none }
.choices :global(table) { width: 100%; table-layout: fixed }
.choices :global(:is(th, td)) { min-width: 0; padding: 7px 6px; vertical-align: middle }
.choices :global(td):has(button) { vertical-align: bottom }
.choices :global(th:first-child) { width: 44px }
.choices :global(tr) { --row-background: var(--paper) }
.choices :global(tr):has(.last-chance) { --row-background: #ffe9a0 }
small { display: block; color: #5d4a48 }
.last-chance { color: #8f1d3b; font-weight: 700; letter-spacing: 0.04em; text-transform: uppercase }
.praise { color: var(--rose); font: italic 700 1rem var(--font-heading) }
.margin { white-space: nowrap }
.small { height: auto; min-height: 28px; margin-top: 4px; padding-inline: 8px; white-space: normal }
