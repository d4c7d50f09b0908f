/* The card that lies over the room during a pause. It goes by the size of the room. */
.curtain { position: absolute; inset: 0; display: grid; grid-template-columns: 1fr 1fr; gap: 0.4rem; width: min(23rem, 100% - 0.5rem); height: fit-content; max-height: 100%; overflow-y: auto; margin: auto; padding: 0.8rem 1.2rem 1.1rem; border-radius: 14px; background: var(--cream); text-align: center; box-shadow: 0 0 0 100vmax #33241f66 }
.curtain > :is(h2, fieldset, p, .primary) { grid-column: 1 / -1; margin: 0 }
.curtain fieldset { display: flex; gap: 0.3rem }
.curtain legend { position: absolute; clip-path: inset(50%) }
.curtain small { display: none }
.curtain .choice { flex: auto; align-items: center; min-height: 2.4rem; padding: 0 0.2rem }
.curtain .choice strong { font-size: 0.9rem }

/* The focus scrolls this button into view, and the margin brings the rest of the card with it. */
.curtain .primary { scroll-margin-block: 12rem 4rem }

/* The line keeps its space while it's empty, so that no button moves under a finger. */
.curtain p { min-height: 1lh; font-size: 0.85rem; line-height: 1.2 }

/* The pause card has to fit in the room. If that's low, its buttons share a row. */
@container theater (height < 17rem) and (width >= 18rem) {
  .curtain { grid-template-columns: repeat(3, auto); gap: 0.25rem; padding: 0.3rem 0.4rem 0.4rem }
  .curtain > .primary { grid-column: auto }
  .curtain button { padding-inline: 0.3rem; font-size: 0.875rem }
  .curtain .choice strong { font-size: 0.82rem }
}

/* If it's narrow, the paces are stacked. */
@container theater (width < 18rem) {
  .curtain { gap: 0.2rem; padding: 0.3rem 0.4rem 0.4rem }
  .curtain h2 { font-size: 1.1rem; line-height: 1.1 }
  .curtain fieldset { flex-direction: column; gap: 0.2rem }
  .curtain .choice { min-height: 2rem }
  .curtain p { font-size: 0.8rem }
  .curtain button { height: 2.2rem; min-height: 0; padding: 0 0.2rem; font-size: 0.875rem; line-height: 1.1; white-space: normal }
}

@container theater (width < 13rem) {
  .curtain p { min-height: 2lh }
}
