/* The frame: a bar on top, the room with a panel beside it, and a dock below. Each panel has a sheet
   of its own, with its look at every size. The sheets call the sizes by these names:

   Short laptop   (width >= 76rem) and (height < 46rem)
   Upright        (width < 56rem) and (orientation: portrait), which is a phone or a tablet
   On its side    (height < 34rem) and (orientation: landscape)
   Phone          (width < 34rem), or on its side */
body { background: var(--cocoa) }

.page {
  --dock-height: 12.5rem;
  --foot: 0.9rem;
  display: grid;
  grid-template:
    "masthead masthead" auto
    "theater aside" minmax(0, 1fr)
    "dock dock" var(--dock-height) / minmax(0, 1fr) clamp(17rem, 24vw, 24rem);
  gap: 0.6rem;
  height: 100dvh;
  min-height: 36rem;
  max-width: 120rem;
  margin-inline: auto;
  padding: 0.6rem 0.9rem var(--foot);
  background: none;
  color: var(--ink);
}

.page.screen-title { --dock-height: minmax(12.5rem, auto) }
.page.screen-replay { --dock-height: 6.5rem }
.page p, .page figure { margin: 0 }
.page h2 { font-family: var(--font-heading) }
.page [tabindex="-1"]:focus { outline: none }

.theater { grid-area: theater; container: theater / size; position: relative; overflow: hidden; border-radius: 14px }
.theater .stage { position: absolute; inset: 0; width: 100%; height: 100% }

.aside { grid-area: aside; min-height: 0; overflow-y: auto; padding: 0.6rem 0.7rem; border-radius: 14px; background: var(--cream) }
.aside h2 { margin: 0; font-size: 1.15rem }

.dock { grid-area: dock; min-width: 0; border-radius: 14px; background: var(--cream) }
:is(.dock, .curtain) button:not(.primary, .offer) { background: var(--paper); box-shadow: inset 0 0 0 1px #dcc59b }
:is(.dock, .curtain) button:not(.primary, .offer):hover { background: white }

/* Short laptop: the side panel takes the full height. */
@media (width >= 76rem) and (height < 46rem) {
  .page { --dock-height: 11.3rem; grid-template-areas: "masthead masthead" "theater aside" "dock aside" }
  .page.screen-title { --dock-height: minmax(11.3rem, auto) }
}

/* Upright: everything is stacked, with the dock within reach of a thumb. */
@media (width < 56rem) and (orientation: portrait) {
  .page {
    --edge: 0.4rem;
    grid-template: "masthead" auto "theater" auto "dock" auto "aside" auto / minmax(0, 1fr);
    align-content: start;
    height: auto;
    padding: 0.5rem var(--edge);
  }

  .theater { aspect-ratio: 1420 / 820; border-radius: 4px }
  .screen-replay .theater { aspect-ratio: 4 / 3 }
}

/* On its side: there's no height to spare, so the dock goes beside the room. */
@media (height < 34rem) and (orientation: landscape) {
  .page {
    --edge: 0.4rem;
    --bar-height: 2.2rem;
    --dock-width: 19rem;
    --room-height: calc(100dvh - var(--bar-height) - 3 * var(--edge));
    grid-template:
      "masthead masthead" var(--bar-height)
      "theater dock" var(--room-height)
      "aside aside" auto / minmax(0, 1fr) var(--dock-width);
    gap: var(--edge);
    height: auto;
    min-height: 0;
    padding: var(--edge);
  }

  .dock { overflow-y: auto }
}
