/* The dresser is as wide as it can be while it still fits the window's height. */
main {
  display: grid;
  grid-template:
    "header header" auto
    "dresser scores" auto
    "dresser aside" 1fr
    / minmax(0, max(640px, (100dvh - 280px) * 1.58)) 330px;
  justify-content: center;
  gap: 12px 20px;
  padding: 12px 20px;
}

header { grid-area: header; display: flex; flex-wrap: wrap; align-items: center; justify-content: space-between; gap: 4px 16px }
hgroup { display: flex; flex-direction: row; align-items: baseline; gap: 16px }
h1 { color: var(--ink); font-size: 2.2rem; line-height: 1.2; white-space: nowrap }
h1 em { display: inline-block; color: var(--rose); rotate: -5deg; translate: 3px -3px }
hgroup p { margin: 0; font: italic 1.05rem var(--font-heading) }

aside { grid-area: aside; display: flex; flex-direction: column; gap: 12px; outline: none }

.dresser { align-self: start; grid-area: dresser; border-radius: 18px; background: var(--paint); box-shadow: 0 5px 0 var(--paint-shade), 0 14px 28px #6b431f44 }
.dreaming { --paint: #d9ccfa; --paint-shade: var(--dream) }

/* The cupboard stays in sight while a long Hindsight is read beside it. */
@media (width >= 960px) {
  main:has(:global(.hindsight)) .dresser { position: sticky; top: 12px }
}

@media (width < 1100px) {
  hgroup p { display: none }
}

@media (width < 960px) {
  main { grid-template: "header" "scores" "dresser" "aside" / minmax(0, 1fr) }
}

@media (width < 640px) {
  main { --frame: 8px; gap: 10px; padding: 8px }
  h1 { font-size: 1.45rem }
}
