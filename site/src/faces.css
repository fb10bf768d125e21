.face { fill: none; stroke: var(--ink); stroke-width: 2; stroke-linecap: round; stroke-linejoin: round }
.open { fill: var(--ink) }
.white { fill: #fff; stroke-width: 1.2 }
.pupil { fill: var(--ink); stroke: none }
.heart-eye { fill: #e0134f; stroke: #fff; stroke-width: 1.4 }
.tear { fill: #d6f3ff; stroke: #2b7bb0; stroke-width: 1 }
.lonely .pupil { translate: 0 2px }
.restless .pupil { translate: 2.6px 0 }
.shocked .pupil { scale: 0.6 }

@media (prefers-reduced-motion: no-preference) {
  .eye { animation: blink 6s var(--offbeat, 0s) infinite }
  .restless .pupil { animation: wander 5s var(--offbeat, 0s) infinite }
  .heart-eye { animation: throb 0.4s infinite alternate }
  .tear { animation: drip 0.7s ease-in infinite }
}

@keyframes blink { 0%, 96%, 100% { scale: 1 1 } 98% { scale: 1 0.1 } }
@keyframes wander { 0%, 40%, 100% { translate: 2.6px 0 } 50%, 90% { translate: -2.6px 0 } }
@keyframes throb { to { scale: 1.3 } }
@keyframes drip { to { translate: 0 20px; opacity: 0.2 } }
