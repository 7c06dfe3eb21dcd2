/* The ground and the sky are mixed with the page's background, so that they suit dark mode too. */
.drawing { display: block; width: 100%; max-width: 26rem; height: auto; border-radius: var(--radius) }
.sky { fill: color-mix(in srgb, #58a9dd 18%, var(--background)) }
.earth { fill: color-mix(in srgb, #bd8a45 22%, var(--background)) }
.grass { stroke: #7d9248; stroke-width: 4 }
.hole { fill: var(--background); stroke: #857a6c; stroke-width: 2 }
.water { fill: #3d9bd8; opacity: .45 }
.metal { fill: #5b6670 }
.outlet { fill: none; stroke: #7b8791; stroke-width: 8 }
.joint { stroke: #5b6670; stroke-width: .8 }
.galvanized { fill: #97a3ad }
.pvc { fill: #fbf8ec }
.poly { fill: #23272b }
.stainless { fill: #c9e3e6 }
.pump { fill: #c8531f }
.pump.unsure { fill-opacity: .4; stroke: #c8531f; stroke-width: 1.5; stroke-dasharray: 4 3 }
.more-pipe { fill: none; stroke: var(--foreground); stroke-width: 1.5; stroke-dasharray: 6 5; opacity: .7 }
.more-pipe.arrow { stroke-dasharray: none }
.intake { stroke: #ffe3cf; stroke-width: 1.5 }
.leader { fill: none; stroke: #857a6c }
text { fill: var(--foreground); font-size: 14px; font-weight: 600 }
.faint { font-size: 12px; font-weight: 400; opacity: .85 }
.pump-depth { font-weight: 700 }
.pump-depth.exact { font-size: 16px }
