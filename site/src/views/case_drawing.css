.wall { fill: var(--blue); stroke: var(--chalk); stroke-width: 1.1 }
.setting { fill: var(--deep) }
.setting.selected { stroke: var(--brass); stroke-width: 1.6 }
.larva { fill: var(--blue); stroke: var(--chalk); stroke-width: 1.2; stroke-linecap: round }
.legs { fill: none }
.invitation { fill: var(--pale); font-size: 15px; font-style: italic; text-decoration: underline }

@media (prefers-reduced-motion: no-preference) {
  .ring { animation: unroll 300ms ease-out backwards }
}

@keyframes unroll {
  from { transform: scaleY(0.3); opacity: 0 }
}
