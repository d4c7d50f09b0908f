/* Where notices lie. The widget sets their height and position inline, which is why the
   declarations for those are important. Sizes that aren't defined here are from page.css. */
.toast { overflow-wrap: anywhere }

/* They're usually at the top right, just under the top bar. */
.toasts { --under-bar: 4rem; --toasts-inset: var(--under-bar) 1.2rem auto auto }

/* During a pause they keep to the dock's corner, so that the card stays clear. */
.page:has(.curtain) .toasts { --toasts-inset: auto 1.2rem 1.2rem auto; max-width: 17rem }

/* During a choice they keep off the dock and the top bar's buttons, and scroll if there are too many. */
.screen-building:not(:has(.curtain)) .toasts {
  --gap-over-dock: 0.1rem;
  --tallest: calc(100dvh - var(--under-bar) - var(--gap-over-dock) - var(--dock-height) - var(--foot));
  max-height: var(--tallest) !important;
  overflow: auto;
  scrollbar-width: none;

  /* Upright: they lie over the room and scroll with it. They pass the top bar, which may stay
     in view, so they keep left of its buttons. */
  @media (width < 56rem) and (orientation: portrait) {
    /* The bar has two rows here. */
    --under-bar: 5.5rem;

    /* A finger's two buttons of 2.75rem, 0.4rem between them, and the bar's padding of 0.3rem. */
    --bar-buttons: 6.2rem;

    /* The room's height on the narrowest phone: 820 / 1420 of 320 pixels, less the page's edges. */
    --tallest: 55vw;

    /* There are two edges' worth of space to their left, and one on each side of the buttons. */
    --toasts-inset: var(--under-bar) auto auto calc(2 * var(--edge));
    max-width: calc(100% - var(--bar-buttons) - 4 * var(--edge));
    position: absolute !important;
  }

  /* On its side: they lie over the room, from one edge's width inside its left as far as its right. */
  @media (height < 34rem) and (orientation: landscape) {
    --under-bar: calc(var(--bar-height) + 1.5 * var(--edge));
    --tallest: var(--room-height);
    --toasts-inset: var(--under-bar) auto auto calc(2 * var(--edge));
    max-width: calc(100% - var(--dock-width) - 4 * var(--edge));
  }
}
