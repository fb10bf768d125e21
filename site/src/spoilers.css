.arrows { fill: #ff8fb0; pointer-events: none; filter: drop-shadow(0 0 2px #000) }
.arrow { fill: none; stroke: #ff8fb0; stroke-width: 4; stroke-linecap: round; stroke-dasharray: 5 9 }
text { fill: var(--ink); font-size: 15px; font-weight: 700; text-anchor: middle }

@media (prefers-reduced-motion: no-preference) {
  .arrows { animation: reveal 0.3s 0.3s backwards }
  .arrow { animation: march 0.8s linear infinite }
}

@keyframes reveal { from { opacity: 0 } }
@keyframes march { to { stroke-dashoffset: -14 } }
