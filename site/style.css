@import "stet/look";

@palette { color: #17498f; buttons: ink }

:root {
  --font-sans: "Iowan Old Style", "Palatino Linotype", Palatino, "Liberation Serif", Georgia, serif;
  --font-heading: var(--font-sans);
  --font-size: 16px;
  --radius: 4px;

  --night: #0a1c38;
  --deep: #0c2b5a;
  --blue: #17498f;
  --faint: #8fb2e0;
  --pale: #c5d9f4;
  --chalk: #f4f9ff;
  --brass: #ffd98a;
  --jewel-white: #fff;
  --jewel-red: #ff6f61;
  --jewel-yellow: #ffd23f;
  --paper: #f6efdd;
  --manila: #e9d7a9;
  --ink: #26221c;
  --pencil: #5c5342;
  --wax: #9e2a1e;
  --lifted: 0 6px 20px #0006;

  /* Undo floats over this much of the foot of the window. */
  --undo-room: 60px;
  scroll-padding-bottom: var(--undo-room);
}

body { background: var(--night) }

dialog { background: var(--paper); color: var(--ink) }
dialog footer { background: var(--paper) }
dialog h2 { font-size: 24px; font-style: italic; font-weight: 400; outline: none }

@media (forced-colors: active) {
  button:disabled { border-style: dashed; opacity: 1 }

  /* The look exempts these from the theme, so the views' own colors would show through. */
  .page button:is([aria-pressed="true"], [aria-selected="true"]) {
    background: Highlight !important;
    color: HighlightText !important;
    outline-color: CanvasText;
  }

  /* A tab's focus ring is drawn inside it. */
  .page button[aria-selected="true"] { outline-color: HighlightText; outline-offset: -4px }
}
