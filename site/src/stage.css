.cupboard {
  position: relative;
  container-type: inline-size;
  border: var(--frame) solid var(--paint);
  border-radius: 18px 18px 0 0;
  background: var(--paint);
}

svg { display: block; width: 100%; height: auto; border-radius: 8px; box-shadow: 0 0 0 3px var(--paint-shade); user-select: none }
