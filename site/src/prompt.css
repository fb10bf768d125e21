.prompt { display: flex; align-items: center; gap: 6px; min-height: 62px; padding: 4px var(--frame) 8px; margin-top: calc(6px - var(--frame)); position: relative; background: var(--paint); color: var(--ink); outline: none }
.prompt > div { flex: 1; margin-inline: 4px }
small { display: block; color: #24503f; font-size: 0.7rem; font-weight: 700; letter-spacing: 0.06em; line-height: 1.3; text-transform: uppercase }
p { margin: 0; font: 1.15rem / 1.2 var(--font-heading) }
button { flex: none }

@media (width < 640px) {
  .prompt { min-height: 72px }
  p { font-size: 1rem }
}
