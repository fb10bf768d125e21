.red { --pale: #ffa08c; --bright: #f4644e; --deep: #a32f28 }
.yellow { --pale: #ffe9a0; --bright: #ffcb3d; --deep: #a87010 }
.blue { --pale: #aadcf7; --bright: #55aee8; --deep: #22639c }

.plastic { stroke: var(--deep); stroke-width: 2.5; stroke-linejoin: round; stroke-linecap: round }
.body { fill: var(--pale) }
.rim { fill: var(--bright) }
.hollow, .edge { fill: var(--deep) }
.groove { fill: none; stroke: var(--pale) }
.shine { stroke: #fff; stroke-width: 4; opacity: 0.6 }
.legs { fill: none; stroke-width: 5; transition: opacity 0.2s }

.disc { transition: scale 0.4s }
.edge { translate: 0 3px }
.seated .disc { scale: 1.06 0.56 }
.seated .edge { translate: 0 10px }
.seated .legs { opacity: 0 }

.suitcase { fill: none; stroke: #f0d6a8; stroke-width: 2 }
.suitcase rect { fill: #96592c }

.portrait { display: block; width: 100%; height: auto; overflow: visible }
