.resident, .name-tag { cursor: pointer; outline: none }
.resident:is([aria-pressed="true"], :focus-visible) .figure { filter: drop-shadow(0 0 2px #fff) drop-shadow(0 0 8px #ffe9a0) }
.selected.name-tag :is(rect, .pointer) { stroke: #ffcb3d; stroke-width: 3 }
.name-tag.in-shadow { opacity: 0 }
.in-shadow { filter: brightness(0.45) saturate(0.6) }

.name-tag :is(rect, path) { fill: var(--tag) }
.name-tag :is(rect, .pointer) { stroke: var(--tag-edge) }
.name-tag text { fill: var(--tag-ink); font-size: 15px; font-weight: 700; text-anchor: middle }
.name-tag tspan { fill: var(--tag-heart) }

@media (prefers-reduced-motion: no-preference) {
  .resident, .name-tag { transition: translate 0.6s cubic-bezier(0.4, 0, 0.3, 1.15), filter 0.3s, opacity 0.3s }
  /* This needs a group of its own. Chromium ignores an SVG element's translate while it animates its transform. */
  .entrance { animation: climb-in 0.7s ease-out }
  .figure.smitten, .only-planned .figure { animation: sway 0.6s ease-in-out infinite alternate }
  .figure.shocked { animation: shudder 0.12s 5 alternate }
  .figure.weeping { animation: shudder 0.25s infinite alternate }
}

@keyframes sway { from { rotate: -3deg } to { rotate: 3deg } }
@keyframes shudder { to { scale: 1.04 0.95 } }
@keyframes climb-in { from { transform: translateY(420px) rotate(-30deg) } 70% { transform: translateY(-14px) } }
