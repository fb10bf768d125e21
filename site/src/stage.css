.cupboard {
  position: relative;
  container-type: inline-size;
  border: var(--frame) solid var(--paint);
  border-radius: 18px 18px 0 0;
  background: var(--paint);
}

svg { display: block; width: 100%; height: auto; border-radius: 8px; box-shadow: 0 0 0 3px var(--paint-shade); user-select: none }

.hazy::before { content: ""; position: absolute; inset: 0; border-radius: 8px; box-shadow: inset 0 2cqw 5cqw #e9dfffcc; background: #8a6fd61f; pointer-events: none }
