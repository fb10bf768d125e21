.prompt { display: flex; align-items: center; gap: 6px; min-height: 62px; padding: 4px var(--frame) 8px; margin-top: calc(6px - var(--frame)); position: relative; background: var(--paint); color: var(--ink); outline: none }
p { flex: 1; margin: 0 4px; font: 1.15rem / 1.2 var(--font-heading) }
button { flex: none }

@media (width < 640px) {
  .prompt { min-height: 72px }
  p { font-size: 1rem }
}
