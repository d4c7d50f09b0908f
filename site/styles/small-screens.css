/* On a short laptop screen, the side panel takes the full height. */
@media (width >= 76rem) and (height < 46rem) {
  .page { --dock-height: 11.3rem; grid-template-areas: "masthead masthead" "theater aside" "dock aside" }
  .page.screen-title { --dock-height: minmax(11.3rem, auto) }
  .workbench { grid-template-columns: 8.5rem minmax(0, 1fr) 11.5rem }
  .setup { grid-template-columns: minmax(0, 1fr) 14rem }
}

/* A tall, narrow screen stacks everything, with the dock within reach of a thumb. */
@media (width < 56rem) and (orientation: portrait) {
  .page {
    grid-template: "masthead" auto "theater" auto "dock" auto "aside" auto / minmax(0, 1fr);
    align-content: start;
    height: auto;
    padding: 0.5rem 0.4rem;
  }

  .masthead { flex-wrap: wrap; gap: 0.2rem 0.5rem; padding-inline: 0.3rem }
  .masthead:has(.room-number) { top: -2.1rem; padding-bottom: 0.2rem }
  .masthead h1 { font-size: 1.3rem }
  .tally { order: 1; flex-basis: 100%; flex-wrap: wrap; justify-content: space-between; gap: 0.1rem }
  .tally:has(.room-number) { font-size: 0.85rem }
  .tally:has(.room-number) b { font-size: 1.1rem }
  .beads { order: 1; flex-basis: 100% }

  .theater { aspect-ratio: 1420 / 820; border-radius: 4px }
  .screen-replay .theater { aspect-ratio: 4 / 3 }
  .story .scroll { max-height: 22rem }
  .stockroom { grid-template-rows: auto repeat(6, 4.4rem) }

  /* Notices scroll with the room and end above its foot. They keep left of the top bar's buttons. */
  .screen-building:not(:has(.curtain)) .toasts { --toasts-inset: 5.5rem auto auto 0.8rem; position: absolute !important; max-width: calc(100% - 7.8rem); max-height: 55vw !important }

  .dock { padding: 0.6rem }
  .dock h2 { font-size: 1.5rem }

  .workbench { grid-template: "chooser chooser" 10.8rem "running controls" 7rem / 7.5rem minmax(0, 1fr); gap: 0.6rem }
  .chooser { grid-area: chooser }
  .now-running { grid-area: running }
  .now-running figcaption { flex-wrap: wrap; gap: 0 0.4em; font-size: 0.75rem }
  .controls { grid-area: controls }

  .verdict { flex-direction: column; align-items: stretch; text-align: center }
  .verdict .choices { width: auto }
  .subtitles { grid-template: 7.5rem auto / 1fr }
  .subtitle { font-size: 1.3rem }

  .setup { grid-template: none / minmax(0, 1fr) }
  .setup fieldset { gap: 0.3rem }
  .setup legend { width: 2.8rem; flex: none; font-size: 1rem }
  .setup .start { grid-area: auto; height: 3rem }
  .choice { justify-content: start; min-width: 0; padding: 0.4rem }
  .choice strong { font-size: 0.82rem }
  .choice small { font-size: 0.72rem; line-height: 1.2 }
}

/* A phone on its side has no height to spare, so the dock goes beside the room. */
@media (height < 34rem) and (orientation: landscape) {
  .page {
    grid-template: "masthead masthead" 2.2rem "theater dock" calc(100dvh - 3.4rem) "aside aside" auto / minmax(0, 1fr) 19rem;
    gap: 0.4rem;
    height: auto;
    min-height: 0;
    padding: 0.4rem;
  }

  .masthead { gap: 1rem; min-height: 0 }
  .masthead h1 { font-size: 1.05rem }
  .story .scroll { max-height: 14rem }
  .stockroom { grid-template-rows: auto repeat(6, 4.4rem) }

  /* Notices keep to the room's side. */
  .screen-building:not(:has(.curtain)) .toasts { --toasts-inset: 2.8rem auto auto 0.8rem; max-width: calc(100% - 20.6rem); max-height: calc(100dvh - 3.4rem) !important }

  .dock { overflow-y: auto; padding: 0.5rem }
  .dock h2 { font-size: 1.4rem }

  .workbench { grid-template: minmax(0, 2fr) minmax(0, 1fr) / minmax(0, 1fr); gap: 0.5rem }
  .now-running { display: none }

  .verdict { flex-direction: column; justify-content: safe center; text-align: center }
  .verdict .choices { width: auto }
  .verdict:has(.invite) { gap: 0.5rem }
  .verdict:has(.invite) button { height: 2.5rem }
  .subtitles { grid-template: 1fr auto / 1fr }
  .subtitle { font-size: 1.3rem }

  .setup { display: flex; flex-direction: column; gap: 0.3rem }
  .setup fieldset { gap: 0.3rem }
  .setup legend { width: 2.6rem; flex: none; font-size: 0.95rem }
  .setup .start { flex: 1 0 2.2rem }
  .choice { justify-content: start; min-width: 0; padding: 0.3rem }
  .choice strong, .choice small { font-size: 0.72rem; line-height: 1.2 }
}

/* On the lowest, the buttons share a row. If even that doesn't fit, the dock scrolls. */
@media (height < 23rem) and (orientation: landscape) {
  .workbench { grid-template-rows: minmax(7.5rem, 1fr) auto }
  .controls { grid-template: auto / 1fr auto auto }
  .controls button:not(.bolt) { padding-inline: 0.4rem; font-size: 0.875rem }
  .bolt { grid-column: auto; padding-inline: 0.4rem; font-size: 1rem }
}

/* If the top bar has only one short row, the name takes two lines and the beads go under the counts. */
@media (width < 56rem) and (orientation: landscape) {
  .masthead { gap: 0.7rem }
  .masthead h1 { font-size: 0.9rem; line-height: 1.1 }
  .masthead em { display: block }
  .tally { flex-wrap: wrap; justify-content: space-between; gap: 0 0.3rem; font-size: 0.85rem; line-height: 1.2 }
  .tally b { font-size: 1.1rem }
  .beads { order: 1; flex-basis: 100% }
  .beads i { height: 0.45rem }
  .beads i:last-child { flex-basis: 0.6rem; height: 0.75rem }
}

/* A phone has no width for four rooms in a row, and needs all its height for the rest. */
@media (width < 34rem), (height < 34rem) and (orientation: landscape) {
  .setup, .setup:has(.reception) { gap: 0.25rem; padding: 0.4rem }
  .setup fieldset { gap: 0.25rem }
  .setup legend { width: auto; line-height: 1; writing-mode: vertical-rl; rotate: 180deg }
  .setup .venues { display: grid; grid-template-columns: auto 1fr 1fr }
  .venues legend { grid-row: span 2 }
  .choice { justify-content: center; padding: 0.15rem 0.25rem }
  .choice strong { font-size: 0.75rem; line-height: 1.2 }
  .reception { justify-content: space-between; gap: 0.1rem; padding: 0 }
  .reception p { flex-basis: 100%; font-size: 0.75rem }
}

/* The pause card has to fit in the room. If that's low, its buttons share a row. */
@container theater (height < 17rem) and (width >= 18rem) {
  .curtain { grid-template-columns: repeat(3, auto); gap: 0.25rem; padding: 0.3rem 0.4rem 0.4rem }
  .curtain > .primary { grid-column: auto }
  .curtain button { padding-inline: 0.3rem; font-size: 0.875rem }
  .curtain .choice strong { font-size: 0.82rem }
}

/* If it's narrow, the paces are stacked. */
@container theater (width < 18rem) {
  .curtain { gap: 0.2rem; padding: 0.3rem 0.4rem 0.4rem }
  .curtain h2 { font-size: 1.1rem; line-height: 1.1 }
  .curtain fieldset { flex-direction: column; gap: 0.2rem }
  .curtain .choice { min-height: 2rem }
  .curtain p { font-size: 0.8rem }
  .curtain button { height: 2.2rem; min-height: 0; padding: 0 0.2rem; font-size: 0.875rem; line-height: 1.1; white-space: normal }
}

@container theater (width < 13rem) {
  .curtain p { min-height: 2lh }
}

@media (hover: none) {
  .instructions .shortcuts { display: none }
}
