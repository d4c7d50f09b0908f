/* The title screen. */
.instructions { display: flex; flex-direction: column; justify-content: space-between; gap: 0.6rem; padding: 0.9rem 1rem }
.instructions h2 { font-size: 1.45rem; line-height: 1.15 }
.instructions ol { margin: 0; padding-inline-start: 1.2rem; line-height: 1.35 }
.instructions li + li { margin-top: 0.45rem }
.instructions li::marker { color: #c8432f; font-weight: 700 }
.instructions .action { vertical-align: bottom }
.instructions .shortcuts > div { padding-block: 0.1rem }
.instructions .shortcuts { margin: 0; gap: 0.15rem 1rem; font-size: 0.82rem }

.setup { display: grid; grid-template: auto auto / minmax(0, 1fr) clamp(8rem, 30vw - 7rem, 17rem); gap: 0.6rem 1.2rem; max-width: none; padding: 0.9rem }
.setup fieldset { grid-column: 1; display: flex; flex-direction: row; gap: 0.6rem; margin: 0; padding: 0; border: 0 }
.setup legend { float: left; align-self: center; width: 3.6rem; margin: 0; font: 700 1.15rem var(--font-heading) }
.setup:has(.reception) { --rows: 3; row-gap: 0.4rem }
.setup .start { grid-area: 1 / 2 / span var(--rows, 2); align-self: stretch; width: 100%; height: auto; font-size: 1.4rem; white-space: normal }

.reception { grid-column: 1; display: flex; flex-wrap: wrap; align-items: center; gap: 0.2rem 0.6rem; padding-inline-start: 4.2rem }
.reception label { display: flex; align-items: center; gap: 0.5rem; white-space: nowrap }
.reception input { width: 4rem; text-align: center }
.reception p { flex: 1 1 12rem; line-height: 1.2 }

.choice { flex: 1; position: relative; display: flex; flex-direction: column; align-items: start; justify-content: center; gap: 0; padding: 0.3rem min(0.9rem, 1vw); border: 2px solid transparent; border-radius: 10px; background: var(--paper); cursor: pointer }
.choice input { position: absolute; inset: 0; width: 100%; height: 100%; margin: 0; opacity: 0; cursor: inherit }
.choice strong { font-size: 1.05rem }
.choice:hover { border-color: #dcc59b }
.choice:has(:checked) { border-color: var(--ink); background: #ffe08a }
.choice:has(:focus-visible) { outline: 2px solid var(--ink); outline-offset: 2px }
