.undo {
  position: fixed;
  right: max(14px, 50% - 780px);
  bottom: 8px;
  z-index: 2;
  min-height: 44px;
  border: 1px solid var(--brass);
  background: var(--deep);
  color: var(--chalk);
  box-shadow: var(--lifted);
  touch-action: manipulation;
}

.undo:hover { background: var(--blue) }

/* It stays opaque, or what's behind it would show through. */
.undo:disabled { border-color: #4b5668; background: #2b3547; color: #8a94a5; opacity: 1 }
