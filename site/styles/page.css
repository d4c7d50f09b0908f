/* The frame: a bar on top, the room with a panel beside it, and a dock below. */
body { background: var(--cocoa) }

.page {
  --dock-height: 12.5rem;
  display: grid;
  grid-template:
    "masthead masthead" auto
    "theater aside" minmax(0, 1fr)
    "dock dock" var(--dock-height) / minmax(0, 1fr) clamp(17rem, 24vw, 24rem);
  gap: 0.6rem;
  height: 100dvh;
  min-height: 36rem;
  max-width: 120rem;
  margin-inline: auto;
  padding: 0.6rem 0.9rem 0.9rem;
  background: none;
  color: var(--ink);
}

.page.screen-title { --dock-height: minmax(12.5rem, auto) }
.page.screen-replay { --dock-height: 6.5rem }
.page p, .page figure { margin: 0 }
.page h2 { font-family: var(--font-heading) }
.page [tabindex="-1"]:focus { outline: none }

.masthead { grid-area: masthead; display: flex; align-items: center; gap: 2rem; min-height: 2.4rem; color: var(--cream) }

/* A hotel room's number stays in view, however far a phone has scrolled. */
.masthead:has(.room-number) { position: sticky; top: 0; z-index: 1; background: var(--cocoa) }
:root:has(.room-number) { scroll-padding-top: 3.5rem }

.masthead h1 { margin: 0; font-size: 1.5rem; color: inherit; white-space: nowrap }
.masthead em { color: var(--yolk) }
.masthead .tools { display: flex; gap: 0.4rem; margin-inline-start: auto }
.masthead .tools button { background: #ffffff1a; border-color: transparent; color: inherit }
.masthead .tools button:hover { background: #ffffff33 }

.tally { flex: 1; display: flex; align-items: center; gap: 1rem }
.tally p { white-space: nowrap }
.tally b { display: inline-block; min-width: 2ch; text-align: center; font-size: 1.3rem; color: white }
.mornings { color: var(--yolk); font-weight: 700 }
.beads { flex: 1; display: flex; align-items: center; gap: 2px }
.beads i { flex: 1; height: 0.7rem; border-radius: 3px; background: var(--action, #ffffff24) }
.beads i:nth-child(5n) { margin-inline-end: 4px }
.beads i:last-child {
  flex: 0 0 1rem;
  height: 1.3rem;
  border-radius: 50% / 60% 60% 40% 40%;
  background: var(--action, var(--cream));
}

.theater { grid-area: theater; container: theater / size; position: relative; overflow: hidden; border-radius: 14px }
.theater .stage { position: absolute; inset: 0; width: 100%; height: 100% }
.curtain { position: absolute; inset: 0; display: grid; grid-template-columns: 1fr 1fr; gap: 0.4rem; width: min(23rem, 100% - 0.5rem); height: fit-content; max-height: 100%; overflow-y: auto; margin: auto; padding: 0.8rem 1.2rem 1.1rem; border-radius: 14px; background: var(--cream); text-align: center; box-shadow: 0 0 0 100vmax #33241f66 }
.curtain > :is(h2, fieldset, p, .primary) { grid-column: 1 / -1; margin: 0 }
.curtain fieldset { display: flex; flex-direction: row; gap: 0.3rem; padding: 0; border: 0 }
.curtain legend { position: absolute; clip-path: inset(50%) }
.curtain small { display: none }
.curtain .choice { flex: auto; align-items: center; min-height: 2.4rem; padding: 0 0.2rem }
.curtain .choice strong { font-size: 0.9rem }

/* The focus scrolls this button into view, and the margin brings the rest of the card with it. */
.curtain .primary { scroll-margin-block: 12rem 4rem }

/* The line keeps its space while it's empty, so that no button moves under a finger. */
.curtain p { min-height: 1lh; font-size: 0.85rem; line-height: 1.2 }

.aside { grid-area: aside; min-height: 0; overflow-y: auto; padding: 0.6rem 0.7rem; border-radius: 14px; background: var(--cream) }
.aside h2 { margin: 0; font-size: 1.15rem }

.dock { grid-area: dock; min-width: 0; padding: 0.6rem 0.9rem; border-radius: 14px; background: var(--cream) }
.dock h2 { font-size: 1.9rem }
:is(.dock, .curtain) button:not(.primary, .offer) { background: var(--paper); box-shadow: inset 0 0 0 1px #dcc59b }
:is(.dock, .curtain) button:not(.primary, .offer):hover { background: white }

.verdict { display: flex; align-items: center; justify-content: space-between; gap: 1rem 2rem; padding-inline: 2rem }
.verdict .choices { flex: none; display: grid; grid-template-columns: 1fr 1fr; gap: 0.5rem; width: 24rem }
.verdict button { height: 2.9rem; line-height: 1.15; white-space: normal }
.verdict .invite { grid-column: 1 / -1 }
.verdict.won { background: #ffe08a }
.verdict p { margin-top: 0.3rem; font-size: 1.05rem }

.action { display: inline-flex; align-items: center; gap: 0.1em; font-weight: 600; color: color-mix(in oklab, var(--action) 62%, black) }
.action svg { width: 1.35em; height: 1.35em }

.toasts { --toasts-inset: 4rem 1.2rem auto auto }

/* During a choice they stop short of the dock, and scroll if there are too many. The widget sets
   its height and position inline, which is why the rules for those are important. */
.screen-building:not(:has(.curtain)) .toasts { max-height: calc(100dvh - var(--dock-height) - 5rem) !important; overflow: auto; scrollbar-width: none }

/* During a pause they keep to the dock, so that the card stays clear. */
.page:has(.curtain) .toasts { --toasts-inset: auto 1.2rem 1.2rem auto; max-width: 17rem }
.toast { overflow-wrap: anywhere }
