/* Forced colors take away backgrounds and shadows, and fill in borders that were transparent. So
   whatever those told is said again here, in the theme's own colors. */
@media (forced-colors: active) {
  .choice:has(:checked) { forced-color-adjust: none; border-color: Highlight; outline-color: CanvasText; background: Highlight; color: HighlightText }
  .choice:has(:checked) > * { color: inherit }

  .beads i, .mark { border: 1px solid CanvasText }
  .beads i[class*="action"] { background: CanvasText }
  .mark[aria-current="true"] { forced-color-adjust: none; outline-color: CanvasText; background: Highlight; color: HighlightText }

  /* The look would write on it in a color that's meant for its own highlight. */
  .offer[aria-current="true"] { forced-color-adjust: auto; outline: 3px solid Highlight; color: ButtonText }

  .rack { border-color: Canvas }
  .rack.next { border-color: CanvasText }
  .rack.wanted { border: 2px solid Highlight; outline: 1px solid Highlight }
}
