.label { pointer-events: none }
.label circle { fill: var(--blue); stroke: var(--chalk) }
.label text { fill: var(--chalk); font-size: 15px; font-weight: 700; text-anchor: middle }
.dated .label circle { fill: var(--chalk) }
.dated .label text { fill: var(--deep) }

.berth { fill: none }
.handle { fill: transparent; outline: none; cursor: grab }
.handle.rolled { cursor: pointer }
.handle:hover { fill: #ffffff12 }
.handle:focus-visible { stroke: var(--brass); stroke-width: 2 }
.held .handle { cursor: grabbing }
.dated .slider { filter: drop-shadow(0 0 4px #ffffff70) }

@media (prefers-reduced-motion: no-preference) {
  .slider:not(.held) { transition: translate 200ms ease-out }
}
