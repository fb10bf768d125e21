h2 { outline: none }
p:not(.muted) { color: var(--ink) }
.panel p { margin: 8px 0 0 }
ol { margin: 0; padding-inline-start: 1.4em }
li { margin-top: 10px }
li::marker { color: var(--rose); font-weight: 700 }

.example { display: grid; grid-template-columns: repeat(5, 1fr); gap: 6px; padding: 8px; border-radius: 12px; background: #21403f }
figure { margin: 0 }
figcaption { margin: 0; color: #fff; font-size: 0.75rem; line-height: 1.2; text-align: center }
figcaption b { display: block; color: #ffb3c7; font-size: 1rem }
