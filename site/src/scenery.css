.paper { fill: #21403f }
.sprig { fill: #274947 }
.clutter { fill: #2f5653; fill-rule: evenodd }
.sign { fill: #3b2430; stroke: #c9849a; stroke-width: 1.5 }
.sign text { fill: #ffc9d8; stroke: none; font: italic 700 16px var(--font-heading); text-anchor: middle }
.shelf-top { fill: #8c6139 }
.shelf-front { fill: #c4915a }
.shelf-shadow { fill: #0004 }
