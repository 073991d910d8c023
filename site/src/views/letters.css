.letters { display: grid; gap: 8px }
h2 { margin: 0; font-size: 18px }
h2 small { color: var(--pale); font-size: 14px; font-style: italic; font-weight: 400 }

.letter {
  margin: 0;
  padding: 0 14px;
  border: 0;
  border-radius: 1px;
  background: linear-gradient(170deg, #fdf8ea, var(--paper) 60%, #ede2c6);
  color: var(--ink);
  box-shadow: var(--lifted);
}

summary { margin: 0; padding: 8px 0; line-height: 1.25; cursor: pointer }

.gist {
  display: block;
  color: var(--pencil);
  font-size: 14px;
  font-style: italic;
  font-weight: 400;
}

.attached {
  display: flex;
  align-items: center;
  gap: 6px;
  margin-top: 4px;
  font-size: 14px;
  font-weight: 400;
}

p { margin: 0; padding-top: 8px; border-top: 1px solid #0002; line-height: 1.4 }
mark { padding: 0; background: none; color: var(--blue); font-weight: 700 }
.doubted .day { color: var(--wax); text-decoration: line-through }

footer {
  display: flex;
  align-items: center;
  justify-content: space-between;
  gap: 8px;
  margin: 0;
  padding: 8px 0 12px;
}

footer i { font-size: 15px; line-height: 1.2 }
footer button { flex: none }

@media (forced-colors: active) {
  mark, .doubted mark.day { color: CanvasText }
}
