/* The dock while a machine is being built. */
.workbench { display: grid; grid-template: minmax(0, 1fr) / 10.5rem minmax(0, 1fr) 12rem; gap: 0.9rem; padding: 0.6rem 0.9rem }

.now-running { display: grid; grid-template-rows: minmax(0, 1fr) auto; gap: 0.2rem }
.now-running > svg { width: 100%; height: 100% }
.now-running figcaption { display: flex; justify-content: center; gap: 0.4em; font-size: 0.85rem; font-weight: 600; white-space: nowrap }

.chooser { display: grid; grid-template: 1rem minmax(0, 1fr) 1.25rem / auto minmax(0, 1fr) auto; gap: 0.25rem 0.3rem }
.steer { height: 100%; width: 2rem; padding: 0 }

.time-left { grid-column: 1 / -1; display: grid; align-items: center; text-align: center; font-size: 0.8rem; line-height: 1 }
.time-left meter { height: 0.7rem }
.time-left meter::-webkit-meter-bar { top: 0; height: 0.7rem }
.time-left meter::-webkit-meter-optimum-value { background: #2f8f3a }
.time-left meter::-webkit-meter-suboptimum-value { background: #c8281a }
.time-left meter::-moz-meter-bar { background: #2f8f3a }
.time-left meter:-moz-meter-sub-optimum::-moz-meter-bar { background: #c8281a }

.reel { position: relative; overflow: hidden; border-radius: 10px; background: #dcc59b; box-shadow: inset 0 2px 6px #33241f40 }

.offer {
  --width: 6.5rem;
  position: absolute;
  inset-block: 0.45rem;
  left: calc(50% - var(--width) / 2);
  display: grid;
  grid-template: minmax(0, 1fr) auto auto / minmax(0, 1fr);
  gap: 0;
  width: var(--width);
  padding: 0.3rem 0.35rem;
  border: 2px solid transparent;
  border-radius: 9px;
  background: #f6ecd6;
  font-size: 0.8rem;
  line-height: 1.2;
  text-align: center;
  white-space: nowrap;
  translate: calc(var(--offset) * (100% + 0.45rem));
  scale: 0.94;
  transition: translate 0.16s ease-out, scale 0.16s, background 0.16s;
}

.offer[aria-current="true"] { border-color: var(--ink); background: white; scale: 1.04; box-shadow: 0 0 0 3px var(--yolk) }
.offer > svg { width: 100%; height: 100% }
.offer .details { display: flex; align-items: center; justify-content: space-between }
.offer small { font-size: 0.72rem }

.flag { grid-row: 4; margin: 0.1rem -0.35rem -0.3rem; padding: 0.1rem; border-radius: 0 0 7px 7px; font-size: 0.72rem; font-weight: 700 }
.flag svg { width: 1.1em; height: 1.1em; margin-inline-end: 0.2em; stroke-width: 3 }
:is(.outlook-dead_end, .outlook-too_soon) > svg { opacity: 0.45 }

.marks { grid-column: 1 / -1; display: flex; justify-content: center; align-items: center; gap: 4px; padding: 0; list-style: none }
.mark { position: relative; flex: 0 1 1.15rem; display: grid; place-items: center; min-width: 0; height: 1.15rem; border-radius: 50% }
.mark svg { width: 75%; height: 75%; stroke-width: 3 }
.mark[aria-current="true"] { border-radius: 4px; outline: 2px solid var(--ink); outline-offset: 1px }

/* A flag has the same colors on a card and on its mark. */
.flag-none { background: white; box-shadow: inset 0 0 0 1.5px #b99a6b }
.flag-none[aria-current="true"] { background: var(--ink); box-shadow: none }
.flag-dead_end, .flag-too_soon { background: #a3291a; color: white }
.flag-on_time { background: #24702c; color: white }
.flag-hens_pick { background: var(--yolk); color: var(--ink) }

.controls { display: grid; grid-template: 1fr auto / auto auto; gap: 0.4rem }
.controls button:not(.bolt) { padding-inline: 0.5rem }
.bolt { grid-column: 1 / -1; font-size: 1.25rem; touch-action: manipulation }

/* Short laptop, but not so short as to be on its side. */
@media (width >= 76rem) and (34rem <= height < 46rem) {
  .workbench { grid-template-columns: 8.5rem minmax(0, 1fr) 11.5rem }
}

/* Upright: the reel has a row to itself. */
@media (width < 56rem) and (orientation: portrait) {
  .workbench { grid-template: "chooser chooser" 10.8rem "running controls" 7rem / 7.5rem minmax(0, 1fr); gap: 0.6rem; padding: 0.6rem }
  .chooser { grid-area: chooser }
  .now-running { grid-area: running }
  .now-running figcaption { flex-wrap: wrap; gap: 0 0.4em; font-size: 0.75rem }
  .controls { grid-area: controls }
}

/* On its side: there's room only for the reel and the buttons. */
@media (height < 34rem) and (orientation: landscape) {
  .workbench { grid-template: minmax(0, 2fr) minmax(0, 1fr) / minmax(0, 1fr); gap: 0.5rem; padding: 0.5rem }
  .now-running { display: none }
}

/* On its side and lower still: the buttons share a row. If even that doesn't fit, the dock scrolls. */
@media (height < 23rem) and (orientation: landscape) {
  .workbench { grid-template-rows: minmax(7.5rem, 1fr) auto }
  .controls { grid-template: auto / 1fr auto auto }
  .controls button:not(.bolt) { padding-inline: 0.4rem; font-size: 0.875rem }
  .bolt { grid-column: auto; padding-inline: 0.4rem; font-size: 1rem }
}
