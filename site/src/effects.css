.effect { fill: #ff5c8a; stroke: #fff; stroke-width: 0.6; pointer-events: none }
.rising { translate: 0 -75px; scale: 1.6 }
.left { translate: -1.5px 0; rotate: -14deg }
.right { translate: 1.5px 0; rotate: 14deg }

.speech { position: absolute; inset-inline: 0; pointer-events: none; filter: drop-shadow(0 3px 5px #0007) }

/* It's moved back by the same share of its own width, which keeps it inside the cupboard. */
.bubble {
  position: absolute;
  bottom: 11px;
  left: var(--across);
  translate: calc(-1 * var(--across)) 0;
  width: max-content;
  max-width: min(14em, 72%);
  margin: 0;
  padding: 0.45em 0.8em;
  border-radius: 14px;
  background: #fff;
  color: var(--ink);
  font: italic 700 clamp(0.95rem, 2.4cqw, 1.4rem) / 1.15 var(--font-heading);
  text-align: center;
  text-wrap: balance;
}

.speech::after { content: ""; position: absolute; bottom: 0; left: calc(var(--across) - 9px); width: 18px; height: 13px; background: #fff; clip-path: polygon(0 0, 100% 0, 50% 100%) }

.beside .bubble { bottom: 0; max-width: min(14em, 100% - var(--across) - 14px); translate: 11px 50% }
.beside::after { bottom: -6px; left: calc(var(--across) - 2px); rotate: 90deg }
.to-left .bubble { max-width: min(14em, var(--across) - 14px); translate: calc(-100% - 11px) 50% }
.to-left::after { left: calc(var(--across) - 16px); rotate: -90deg }
.gossip.beside .bubble { margin-bottom: -16px; translate: 11px 0 }
.gossip.to-left .bubble { translate: calc(-100% - 11px) 0 }

.speaker { color: var(--rose) }
.trail { fill: none; stroke: #fff; stroke-width: 6; stroke-linecap: round; stroke-dasharray: 0 12; pointer-events: none; filter: drop-shadow(0 0 2px #000) }

@media (prefers-reduced-motion: no-preference) {
  .speech, .trail { animation: speak 0.25s 0.2s backwards }
  .rising { animation: rise 1.5s 0.4s ease-out both }
  .half { animation: crack 0.4s 0.5s backwards }
}

@keyframes speak { from { opacity: 0; translate: 0 8px } }
@keyframes rise { from { translate: 0 -25px; scale: 0 } 70% { opacity: 1 } to { translate: 0 -105px; opacity: 0 } }
@keyframes crack { from { translate: 0 0; rotate: 0deg } }
