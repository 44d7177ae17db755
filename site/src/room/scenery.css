.scenery { position: absolute; inset: 0; width: 100%; height: 100%; max-width: none; overflow: visible; pointer-events: none }

.sky-top { stop-color: var(--sky-top) }
.sky-bottom { stop-color: var(--sky-bottom) }
.sun { fill: var(--sun) }
.star { fill: #fff; opacity: var(--starlight) }
.tree { fill: var(--tree) }
.hedge { stroke: color-mix(in oklab, var(--tree), var(--lawn) 50%); stroke-width: 44; stroke-dasharray: 0 31 }
.lawn { fill: var(--lawn) }
.tuft { fill: none; stroke: #0000001c; stroke-width: 2 }
.daisy { stroke: #ffffff40; stroke-width: 4 }

.boards { fill: #d9a566 }
.boards-edge { fill: #96623a }
.seam { stroke: #b9834c; stroke-width: 1.5 }

.wire { fill: none; stroke: #2c223080; stroke-width: 1.5 }
.glow { fill: #ffdf8e; opacity: var(--glow) }
.lantern-0 { fill: #ffe28f }
.lantern-1 { fill: #ffb3a0 }
.lantern-2 { fill: #fff6dd }

.chair { fill: none; stroke: #7a4a30; stroke-width: 5 }
.shadow { fill: #00000030 }
.cloth { fill: var(--cloth) }
.hem { fill: none; stroke: #fffaf0; stroke-width: 5; stroke-dasharray: 0 12 }
.table-top { fill: #fffaf0 }
