.wake {
  fill: #ffd98a26;
  stroke: var(--brass);
  stroke-width: 1.5;
  stroke-dasharray: 5 4;
  pointer-events: none;
}

.pin { pointer-events: none }
.pin circle { fill: var(--deep); stroke: var(--chalk); stroke-width: 1.5 }
.pin.selected circle { stroke: var(--brass); stroke-width: 2.5 }
