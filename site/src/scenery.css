.paper { fill: #21403f }
.sprig { fill: #274947 }
.clutter { fill: #2f5653; fill-rule: evenodd }
.shelf-top { fill: #8c6139 }
.shelf-front { fill: #c4915a }
.shelf-shadow { fill: #0004 }
