.sock { flex: none; width: auto }
.body { fill: currentColor; stroke: light-dark(rgb(0 0 0 / 0.25), rgb(255 255 255 / 0.45)); stroke-width: 0.8 }
.patches { fill: rgb(255 255 255 / 0.4) }
.stripes { stroke: rgb(255 255 255 / 0.8); stroke-width: 2.2 }

.undyed .body { fill: var(--undyed) }
.undyed .stripes { stroke: currentColor }
