.scoreboard { grid-area: scores; display: grid; grid-template-columns: 1fr 1fr; gap: 10px; scroll-margin-top: 100px }

.household {
  display: grid;
  grid-template-columns: auto 1fr;
  align-items: baseline;
  padding: 8px 12px;
  border: 1px solid var(--tag-edge);
  border-radius: 12px;
  background: var(--tag);
  color: var(--tag-ink);
  line-height: 1.2;
}

.dreamed .household { outline: 3px dashed var(--dream); outline-offset: 1px }
.to-move { box-shadow: 0 0 0 4px #ffcb3d }
b { grid-column: 1 / -1 }
small { color: inherit; text-align: end; opacity: 0.8 }
.score { color: var(--tag-heart); font-size: 1.8rem; font-weight: 700 }

@media (prefers-reduced-motion: no-preference) {
  .score { animation: beat 0.4s }
}

@media (width < 640px) {
  .scoreboard { scroll-margin-top: 8px }
  .household { grid-template-columns: 1fr auto; padding: 4px 10px }
  b { grid-column: 1 }
  small { text-align: start }
  .score { grid-area: 1 / 2 / 3; align-self: center; font-size: 1.5rem }
}

@keyframes beat { 40% { scale: 1.25 } }
