.keeper {
  display: grid;
  justify-items: start;
  gap: 8px;
  padding: 12px 14px;
  border: 1px solid #ffd98a70;
  background: var(--deep);
}

p { margin: 0; line-height: 1.35 }
.hint { color: var(--brass) }
