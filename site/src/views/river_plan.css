.water { fill: #ffffff14; stroke: var(--faint); stroke-width: 1.2 }
.current { fill: none; stroke: var(--faint); stroke-width: 0.8; stroke-linecap: round }
.structure { fill: var(--blue); stroke: var(--chalk); stroke-width: 1.3; stroke-linejoin: round }
.lamp { fill: var(--chalk); stroke: var(--chalk); stroke-width: 1.3; stroke-linejoin: round }
.glow { fill: #ffffff45 }
.level { stroke: var(--faint); stroke-width: 0.8; stroke-dasharray: 14 4 2 4 }
.pond, .spillway { fill: var(--deep); opacity: 0.75 }
.overflow rect { fill: var(--faint) }
.overflow path { fill: none; stroke: var(--deep); stroke-width: 2; stroke-linecap: round }
.name { font-size: 15px; font-weight: 700; fill: var(--chalk) }
.details { font-size: 13px; font-style: italic; fill: var(--pale) }
