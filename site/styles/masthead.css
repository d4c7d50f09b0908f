/* The bar along the top, with the step count. */
.masthead { grid-area: masthead; display: flex; align-items: center; gap: 2rem; min-height: 2.4rem; color: var(--cream) }

/* A hotel room's number stays in view, however far a phone has scrolled. */
.masthead:has(.room-number) { position: sticky; top: 0; z-index: 1; background: var(--cocoa) }
:root:has(.room-number) { scroll-padding-top: 3.5rem }

.masthead h1 { margin: 0; font-size: 1.5rem; white-space: nowrap }
.masthead em { color: var(--yolk) }
.masthead .tools { display: flex; gap: 0.4rem; margin-inline-start: auto }
.masthead .tools button { background: #ffffff1a; border-color: transparent; color: inherit }
.masthead .tools button:hover { background: #ffffff33 }

.tally { flex: 1; display: flex; align-items: center; gap: 1rem }
.tally p { white-space: nowrap }
.tally b { display: inline-block; min-width: 2ch; text-align: center; font-size: 1.3rem; color: white }
.mornings { color: var(--yolk); font-weight: 700 }
.beads { flex: 1; display: flex; align-items: center; gap: 2px }
.beads i { flex: 1; height: 0.7rem; border-radius: 3px; background: var(--action, #ffffff24) }
.beads i:nth-child(5n) { margin-inline-end: 4px }
.beads i:last-child {
  flex: 0 0 1rem;
  height: 1.3rem;
  border-radius: 50% / 60% 60% 40% 40%;
  background: var(--action, var(--cream));
}

/* Upright: the counts and the beads go under the name. */
@media (width < 56rem) and (orientation: portrait) {
  .masthead { flex-wrap: wrap; gap: 0.2rem 0.5rem; padding-inline: 0.3rem }
  .masthead:has(.room-number) { top: -2.1rem; padding-bottom: 0.2rem }
  .masthead h1 { font-size: 1.3rem }
  .tally { order: 1; flex-basis: 100%; flex-wrap: wrap; justify-content: space-between; gap: 0.1rem }
  .tally:has(.room-number) { font-size: 0.85rem }
  .tally:has(.room-number) b { font-size: 1.1rem }
  .beads { order: 1; flex-basis: 100% }
}

/* On its side. */
@media (height < 34rem) and (orientation: landscape) {
  .masthead { gap: 1rem; min-height: 0 }
  .masthead h1 { font-size: 1.05rem }
}

/* If the top bar has only one short row, the name takes two lines and the beads go under the counts. */
@media (width < 56rem) and (orientation: landscape) {
  .masthead { gap: 0.7rem }
  .masthead h1 { font-size: 0.9rem; line-height: 1.1 }
  .masthead em { display: block }
  .tally { flex-wrap: wrap; justify-content: space-between; gap: 0 0.3rem; font-size: 0.85rem; line-height: 1.2 }
  .tally b { font-size: 1.1rem }
  .beads { order: 1; flex-basis: 100% }
  .beads i { height: 0.45rem }
  .beads i:last-child { flex-basis: 0.6rem; height: 0.75rem }
}
