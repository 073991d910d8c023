path { fill: none; stroke: var(--chalk); stroke-linejoin: round; stroke-linecap: round }
.sand { stroke-width: 0.6; opacity: 0.42 }
.lint { stroke-width: 0.9; opacity: 0.75 }
.band { stroke-width: 1.1 }
.grit, .barley { fill: var(--chalk); stroke-width: 0.4 }
.charcoal { fill: #020a18 }
.brick { fill: #ffffff70 }
.confetti { stroke-width: 1.6 }

.fragment { stroke: var(--deep); stroke-width: 0.9 }
.white { fill: var(--jewel-white) }
.red { fill: var(--jewel-red) }
.yellow { fill: var(--jewel-yellow) }

.swatch { flex: none; width: 26px; height: 26px; border-radius: 3px; background: var(--deep) }
