/* The title screen. */
.instructions { display: flex; flex-direction: column; justify-content: space-between; gap: 0.6rem; padding: 0.9rem 1rem }
.instructions h2 { font-size: 1.45rem; line-height: 1.15 }
.instructions ol { margin: 0; padding-inline-start: 1.2rem; line-height: 1.35 }
.instructions li + li { margin-top: 0.45rem }
.instructions li::marker { color: #c8432f; font-weight: 700 }
.instructions .action { vertical-align: bottom }
.instructions .shortcuts > div { padding-block: 0.1rem }
.instructions .shortcuts { gap: 0.15rem 1rem; font-size: 0.82rem }

@media (hover: none) {
  .instructions .shortcuts { display: none }
}

.setup { display: grid; grid-template: auto auto / minmax(0, 1fr) clamp(8rem, 30vw - 7rem, 17rem); gap: 0.6rem 1.2rem; padding: 0.9rem }
.setup fieldset { grid-column: 1; display: flex; gap: 0.6rem }
.setup legend { float: left; align-self: center; width: 3.6rem; font: 700 1.15rem var(--font-heading) }
.setup:has(.reception) { --rows: 3; row-gap: 0.4rem }
.setup .start { grid-area: 1 / 2 / span var(--rows, 2); align-self: stretch; width: 100%; font-size: 1.4rem; white-space: normal }

.reception { grid-column: 1; display: flex; flex-wrap: wrap; align-items: center; gap: 0.2rem 0.6rem; padding-inline-start: 4.2rem }
.reception label { display: flex; align-items: center; gap: 0.5rem; white-space: nowrap }
.reception input { width: 4rem; text-align: center }
.reception p { flex: 1 1 12rem; line-height: 1.2 }

/* Short laptop. */
@media (width >= 76rem) and (height < 46rem) {
  .setup { grid-template-columns: minmax(0, 1fr) 14rem }
}

/* Upright: the button goes under the choices. */
@media (width < 56rem) and (orientation: portrait) {
  .setup { grid-template: none / minmax(0, 1fr); padding: 0.6rem }
  .setup fieldset { gap: 0.3rem }
  .setup legend { width: 2.8rem; flex: none; font-size: 1rem }
  .setup .start { grid-area: auto; height: 3rem }
}

/* On its side: the button takes what height is left. */
@media (height < 34rem) and (orientation: landscape) {
  .setup { display: flex; flex-direction: column }
  .setup legend { flex: none; font-size: 0.95rem }
  .setup .start { flex: 1 0 2.2rem }
}

/* Phone: there's no width for four rooms in a row, and all the height is needed for the rest. */
@media (width < 34rem), (height < 34rem) and (orientation: landscape) {
  .setup, .setup:has(.reception) { gap: 0.25rem; padding: 0.4rem }
  .setup fieldset { gap: 0.25rem }
  .setup legend { width: auto; line-height: 1; writing-mode: vertical-rl; rotate: 180deg }
  .setup .venues { display: grid; grid-template-columns: auto 1fr 1fr }
  .venues legend { grid-row: span 2 }
  .reception { justify-content: space-between; gap: 0.1rem; padding: 0 }
  .reception p { flex-basis: 100%; font-size: 0.75rem }
}
