.plate {
  width: min(860px, 100vw - 16px, (100dvh - 170px) * 1.5);
  min-width: min(480px, 100vw - 16px);
  max-width: none;
  padding: 18px;
  border: 0;
  border-radius: 0;
  background: radial-gradient(ellipse at 45% 35%, #1c559f, var(--blue) 60%, #123f80);
  color: var(--chalk);
  outline: 1px solid var(--faint);
  outline-offset: -8px;

  /* A contrast theme would take away the blue, and leave the white that's drawn on it. */
  forced-color-adjust: none;
}

.plate footer {
  display: flex;
  flex-wrap: wrap;
  align-items: end;
  gap: 10px 20px;
  margin: 0;
  padding: 12px 6px 2px;
  border-top: 1px solid var(--faint);
  background: none;
}

footer div { flex: 1 1 280px }
h2 { margin: 0; font-size: 26px; font-style: italic; font-weight: 400 }
p { margin: 0; color: var(--pale) }

.exploded { display: block; width: 100% }

.miniature {
  flex: none;
  width: var(--miniature, 140px);
  border-radius: 3px;
  background: var(--blue);
  stroke-width: 1.8;
}

text { fill: var(--chalk); font-size: 16px; font-style: italic }
.caption { font-size: 14px; text-anchor: middle }
.axis { stroke: var(--faint); stroke-dasharray: 16 4 2 4 }
.leader { stroke: var(--faint); stroke-width: 0.7 }
.callout circle { fill: none; stroke: var(--chalk) }

.part { fill: var(--blue); stroke: var(--chalk); stroke-linejoin: round }
.found { stroke: var(--deep) }
.found.white { fill: var(--jewel-white) }
.found.red { fill: var(--jewel-red) }
.found.yellow { fill: var(--jewel-yellow) }

/* A phone has room only for the exploded part of the drawing. */
@media (max-width: 520px) {
  .worn { display: none }
  .exploded { width: 136%; max-width: none; margin-left: -36% }
}

@media (prefers-reduced-motion: no-preference) {
  .moving { animation: explode 1100ms 400ms cubic-bezier(0.5, 0, 0.1, 1) backwards }
  .callout { animation: appear 500ms 1200ms backwards }
}

@keyframes explode {
  from { translate: 0 var(--rest) }
}

@keyframes appear {
  from { opacity: 0 }
}
