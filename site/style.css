@import "stet/look";

@palette { color: #c22a4d; gray: warm }

:root {
  --radius: 10px;
  --font-heading: "Iowan Old Style", "Palatino Linotype", Palatino, Georgia, "Liberation Serif", serif;
  --ink: #33202a;
  --rose: #c22a4d;
  --paper: #fffcf4;
  --paint: #9fd0b8;
  --paint-shade: #6fa88f;
  --dream: #8a6fd6;
  --frame: 14px;
}

/* The kitchen's tiles. */
.kitchen {
  min-height: 100dvh;
  background:
    linear-gradient(#efe0c6 2px, transparent 0) 0 0 / 56px 56px,
    linear-gradient(90deg, #efe0c6 2px, transparent 0) 0 0 / 56px 56px,
    #f8edd8;
}

/* The two households' tags differ in lightness, so they can be told apart without color. */
.first { --tag: #fffcf4; --tag-edge: #8c6139; --tag-ink: #33202a; --tag-heart: #c22a4d }
.second { --tag: #4b2370; --tag-edge: #c7a4ea; --tag-ink: #fff; --tag-heart: #ffb3c7 }

.kitchen h2 { font: 700 1.45rem / 1.2 var(--font-heading) }
.kitchen button:not(.primary, .danger, .plain, .ghost) { background: var(--paper); box-shadow: 0 1px 3px #6b431f55 }
.kitchen button:not(.primary, .danger, .plain, .ghost):enabled:hover { background: #fbe6e4 }

.tag { padding: 0 6px; border: 1px solid var(--tag-edge, transparent); border-radius: 4px; background: var(--tag); color: var(--tag-ink); font-weight: 700; white-space: nowrap }

.panel { padding: 14px 16px; border: 1px solid #dfcba6; border-radius: 14px; background: var(--paper); color: var(--ink) }
.panel h2 { margin: 0 }
.panel h3 { margin: 12px 0 4px; color: #75625c; font: 700 0.7rem var(--font-sans); letter-spacing: 0.06em; text-transform: uppercase }

/* A link to a game is wider than a toast, and has nowhere to break. */
.toast { overflow-wrap: anywhere }
