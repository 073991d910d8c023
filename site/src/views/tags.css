.tags :global([role="tablist"]) {
  flex-wrap: wrap;
  gap: 3px;
  margin: 0;
  padding: 0;
  border: 0;
  box-shadow: none;
}

.tags :global([role="tab"]) {
  gap: 6px;
  margin: 0;
  padding: 5px 10px 5px 6px;
  border: 0;
  border-radius: 6px 6px 0 0;
  background: #1b3660;
  color: var(--chalk);
  font-size: 15px;
  box-shadow: none;
}

.tags :global([role="tab"][aria-selected="true"]) { background: var(--manila); color: var(--ink) }

.tag {
  display: grid;
  gap: 6px;
  margin: 0;
  padding: 12px;
  border-radius: 0 6px 6px;
  background: var(--manila);
  color: var(--ink);
  box-shadow: var(--lifted);
}

.choices { display: grid; grid-template-columns: 62px minmax(0, 1fr); align-items: center }
.label { font-style: italic }
.answers { display: flex; flex-wrap: wrap; gap: 4px }
.calendar { flex-wrap: nowrap; gap: 2px }

.choice {
  position: relative;
  width: auto;
  padding: 3px 10px;
  border: 1px solid #0003;
  border-radius: 3px;
  background: var(--paper);
  font-size: 15px;
  text-align: center;
}

.calendar .choice { flex: 1; min-width: 0; padding: 3px 0; line-height: 1 }
.calendar .choice:nth-child(7n):not(:last-child) { margin-right: 5px }
.choice small { display: block; color: inherit; font-size: 11px }
.choice:hover { border-color: var(--ink) }
.choice[aria-pressed="true"] { background: var(--blue); color: var(--chalk) }

.choice[aria-pressed="true"]::after {
  content: "";
  position: absolute;
  top: -5px;
  right: -4px;
  z-index: 1;
  width: 11px;
  height: 11px;
  border-radius: 50%;
  background: radial-gradient(circle at 35% 30%, #ff9c8f, var(--wax));
  box-shadow: 1px 2px 2px #0007;
}

.choice.crossed-out {
  border-color: #0001;
  background: linear-gradient(to top left, #0000 calc(50% - 1px), var(--wax), #0000 calc(50% + 1px));
  color: var(--pencil);
}

footer { display: flex; flex-wrap: wrap; align-items: center; gap: 8px 12px; margin-top: 4px }
footer p { flex: 1 1 180px; margin: 0; color: var(--pencil); font-size: 15px; line-height: 1.2 }
footer p.refused { color: var(--wax); font-weight: 700 }

/* On a narrow phone, the picture shrinks to leave room for the words. */
.traced {
  --miniature: 100%;
  display: grid;
  grid-template-columns: minmax(0, 140px) 1fr;
  align-items: center;
  gap: 16px;
}

.traced div { display: grid; justify-items: start; gap: 6px }
.traced h3 { font-size: 20px }

@media (max-width: 800px) {
  .choices { grid-template-columns: minmax(0, 1fr) }
  .calendar { display: grid; grid-template-columns: repeat(7, 1fr) }
  .calendar .choice:nth-child(7n):not(:last-child) { margin-right: 0 }
  .choice, .calendar .choice { padding-block: 7px }
}

/* A contrast theme takes away the background that draws the stroke. */
@media (forced-colors: active) {
  .choice.crossed-out::before {
    content: "";
    position: absolute;
    inset: 0;
    background:
      linear-gradient(to top left, #0000 calc(50% - 2px), CanvasText, #0000 calc(50% + 2px));
    forced-color-adjust: none;
  }
}
