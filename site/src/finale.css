.panel.finale { display: grid; gap: 10px; border-color: #7c1631; background: linear-gradient(#8f1d3b, #5c1229); color: #fff }
.finale h2 { color: #ffe9a0; font: italic 700 1.7rem / 1.1 var(--font-heading); text-align: center; text-wrap: balance }
ul { display: grid; gap: 4px; margin: 0; padding: 0; list-style: none }
li { display: grid; grid-template-columns: 48px 1fr; align-items: center; gap: 10px; margin: 0 }
b { color: #ffe9a0 }
p { margin: 0 }

.confetti { fill: #ff8fb0; scale: 1.6; pointer-events: none }

@media (prefers-reduced-motion: no-preference) {
  .confetti { animation: fall 3s ease-in }
}

@keyframes fall { to { translate: 30px 720px; rotate: 300deg } }
