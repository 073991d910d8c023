.page {
  min-height: 100dvh;
  padding: 10px max(16px, 50% - 780px) 20px;
  background: var(--night);
  color: var(--chalk);
}

.masthead { display: flex; flex-wrap: wrap; align-items: center; gap: 4px 14px; margin-bottom: 10px }
h1 { margin: 0; font-size: 26px; font-style: italic; font-weight: 400; letter-spacing: 0 }

main { display: grid; grid-template-columns: minmax(0, 1fr) clamp(300px, 27%, 400px); gap: 16px; align-items: start }
.column { display: grid; grid-template-columns: minmax(0, 1fr); gap: 12px }

@media (max-width: 1100px) {
  main { grid-template-columns: minmax(0, 1fr) }
}
