.field-guide { width: min(760px, 100vw - 16px); max-width: none }

ul {
  display: grid;
  grid-template-columns: repeat(auto-fit, minmax(min(270px, 100%), 1fr));
  gap: 16px 22px;
  padding: 0;
  list-style: none;
}

li { display: flex; gap: 10px; margin: 0; line-height: 1.35 }
b { display: block }
footer p { margin: auto auto auto 0; font-style: italic }
