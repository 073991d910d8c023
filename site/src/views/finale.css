.finale {
  display: flex;
  flex-wrap: wrap;
  gap: 6px;
  padding: 12px 14px;
  border-radius: 6px;
  background: var(--manila);
  color: var(--ink);
  scroll-margin-top: 8px;
}

.finale p { width: 100%; margin: 0; line-height: 1.35 }
.finale [role="status"] { color: var(--wax); font-weight: 700 }

.last-letter { width: min(700px, 100vw - 16px); max-width: none }
h3 { outline: none; padding-top: 12px; border-top: 1px solid #0002; font-size: 18px }

.confession {
  display: flex;
  flex-wrap: wrap;
  align-items: center;
  justify-content: center;
  gap: 12px 18px;
}

.confession p {
  flex: 1 1 260px;
  color: var(--blue);
  font-size: 18px;
  font-style: italic;
  line-height: 1.4;
}

.outcome { color: var(--ink); font-size: 18px; line-height: 1.4 }

.thanks {
  --miniature: 60px;
  display: grid;
  grid-template-columns: repeat(auto-fit, minmax(min(260px, 100%), 1fr));
  gap: 10px;
  padding: 0;
  list-style: none;
}

.thanks li { display: flex; align-items: center; gap: 10px; font-size: 15px; line-height: 1.25 }
.thanks b { display: block }
footer { display: flex; flex-wrap: wrap; align-items: center; justify-content: end; gap: 8px }
.tally { margin: 0 auto 0 0; color: var(--pencil) }
