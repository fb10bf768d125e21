.dream-banner { position: relative; display: flex; align-items: center; gap: 10px; padding: 8px var(--frame) 0; color: var(--ink) }
p { flex: 1; display: flex; flex-wrap: wrap; align-items: baseline; gap: 0 14px; margin: 0 4px; font: 1rem / 1.2 var(--font-heading) }
b { color: #4b2370; font-size: 1.45rem; font-style: italic }
button { flex: none }

@media (width < 640px) {
  p { font-size: 0.9rem }
  b { font-size: 1.2rem }
}
