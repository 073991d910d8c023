.page {
  min-height: 100dvh;
  padding: 10px max(14px, 50% - 780px) var(--undo-room);
  background: var(--night);
  color: var(--chalk);
}

.masthead { display: flex; flex-wrap: wrap; align-items: center; gap: 4px 6px; margin-bottom: 10px }
h1 { margin: 0 8px 0 0; font-size: 28px; font-style: italic; font-weight: 400; letter-spacing: 0 }
.site { margin: 4px auto 0 0; color: var(--pale) }
.masthead button { border: 1px solid #ffffff38; background: none; color: var(--chalk) }
.masthead button:hover { background: var(--blue) }

main {
  display: grid;
  grid-template: "bench advice" auto "bench letters" 1fr / minmax(0, 1fr) clamp(300px, 27%, 400px);
  align-items: start;
  gap: 12px 16px;
}

.column { display: grid; grid-template-columns: minmax(0, 1fr); gap: 12px }
.bench { grid-area: bench }
.advice { grid-area: advice }

@media (max-width: 1130px) {
  main { grid-template: "advice" "bench" "letters" / minmax(0, 1fr) }
}

@media (max-width: 500px) {
  h1 { font-size: 24px }
  .masthead button { flex: auto; gap: 4px; padding-inline: 5px; font-size: 14px }
}
