.drawer {
  position: relative;
  display: grid;
  grid-template-columns: 1fr 1fr;
  gap: 6px;
  padding: 0 var(--frame) 24px;
  border-radius: 0 0 18px 18px;
  background: var(--paint);
  outline: none;
}

/* The handle. */
.drawer::after {
  content: "";
  position: absolute;
  inset: auto calc(50% - 45px) 8px;
  height: 8px;
  border-radius: 4px;
  background: linear-gradient(#f1d58a, #b68a2e);
  box-shadow: 0 2px 0 var(--paint-shade);
}

.compartment { display: flex; justify-content: center; min-width: 0; padding: 5px; border-radius: 8px; background: #ecd3a8; box-shadow: inset 0 4px 8px #6b431f66 }

p { margin: auto; padding: 20px 0; color: #6b431f; font: italic 1.1rem var(--font-heading) }

.spare { display: block; width: calc(100% / 6); padding: 2px 0; border-radius: 8px; color: var(--ink); font-size: 0.8rem; font-weight: 700; text-align: center; transition: translate 0.12s, background 0.12s }
.spare:hover { background: #fff6 }
.spare[aria-pressed="true"] { background: var(--paper); box-shadow: 0 0 0 2px var(--rose) }
.spare.considered { background: #4b2370; color: #fff; translate: 0 -6px }

@media (width < 640px) {
  .drawer { grid-template-columns: 1fr }
}
