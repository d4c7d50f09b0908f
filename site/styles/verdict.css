/* The dock at the end of a game. */
.verdict { display: flex; align-items: center; justify-content: space-between; gap: 1rem 2rem; padding: 0.6rem 2rem }
.verdict h2 { font-size: 1.9rem }
.verdict .choices { flex: none; display: grid; grid-template-columns: 1fr 1fr; gap: 0.5rem; width: 24rem }
.verdict button { height: 2.9rem; line-height: 1.15; white-space: normal }
.verdict .invite { grid-column: 1 / -1 }
.verdict.won { background: #ffe08a }
.verdict p { margin-top: 0.3rem; font-size: 1.05rem }

/* Upright, or on its side: the buttons go under the words. */
@media (width < 56rem) and (orientation: portrait), (height < 34rem) and (orientation: landscape) {
  .verdict { flex-direction: column; text-align: center }
  .verdict .choices { width: auto }
}

/* Upright. */
@media (width < 56rem) and (orientation: portrait) {
  .verdict { align-items: stretch; padding: 0.6rem }
  .verdict h2 { font-size: 1.5rem }
}

/* On its side. */
@media (height < 34rem) and (orientation: landscape) {
  .verdict { justify-content: safe center; padding: 0.5rem }
  .verdict h2 { font-size: 1.4rem }
  .verdict:has(.invite) { gap: 0.5rem }
  .verdict:has(.invite) button { height: 2.5rem }
}
