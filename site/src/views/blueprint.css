.blueprint {
  padding: 8px;
  background: radial-gradient(ellipse at 35% 25%, #1c559f, var(--blue) 60%, #123f80);
  outline: 1px solid var(--faint);
  outline-offset: -6px;
  box-shadow: var(--lifted);

  /* A contrast theme would take away the blue, and leave the white that's drawn on it. */
  forced-color-adjust: none;
}

@media (forced-colors: active) {
  .blueprint { --pale: var(--chalk); background: #123f80 }
}

.scroller { overflow-x: auto }
.scroller:focus-visible { outline: 2px solid var(--brass) }
.sheet { display: block; width: 100%; min-width: 760px; max-width: none; user-select: none }
.scroll-note { margin: 4px 10px; color: var(--pale); font-size: 14px; font-style: italic }

/* It keeps its height while it's empty, so that the sheet doesn't jump as it scrolls. */
.unseen { display: flex; height: 22px; margin: 0 10px; color: var(--brass); font-size: 15px }
.ahead { margin-left: auto }

@media (min-width: 804px) {
  .scroll-note, .unseen { display: none }
}

text { fill: var(--chalk); text-anchor: middle }
.month { font-size: 17px; font-weight: 700; text-anchor: end }
.note { font-size: 14px; font-style: italic; text-anchor: start; fill: var(--pale) }
.note.before { text-anchor: end }
.weekday { font-size: 13px; fill: var(--pale) }
.day { font-size: 16px; font-weight: 700 }
.rule { stroke: #ffffff20 }
.rule.week { stroke: #ffffff60 }
.dated-night { fill: #ffffff22 }

.key {
  display: flex;
  flex-wrap: wrap;
  gap: 6px 18px;
  margin: 0;
  padding: 8px 10px 6px;
  border-top: 1px solid var(--faint);
  font-size: 13px;
  line-height: 1.15;
  list-style: none;
}

.key li { display: flex; align-items: center; gap: 7px; color: var(--pale) }
.key b, .key i { display: block }
.key b { color: var(--chalk) }
