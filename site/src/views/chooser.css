.waters { display: grid; grid-template-columns: repeat(4, 1fr); gap: 8px }

@media (max-width: 500px) {
  .waters { grid-template-columns: repeat(2, 1fr) }
}

.waters button {
  display: grid;
  gap: 0;
  padding: 10px;
  border: 1px solid #0004;
  border-radius: 4px;
  line-height: 1.3;
}

.waters button[aria-pressed="true"] { background: var(--blue); color: var(--chalk) }
.waters b { font-size: 19px }
