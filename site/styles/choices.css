/* A room or a pace to choose, on the title screen or the pause card. */
.choice { flex: 1; position: relative; display: flex; flex-direction: column; align-items: start; justify-content: center; gap: 0; padding: 0.3rem min(0.9rem, 1vw); border: 2px solid transparent; border-radius: 10px; background: var(--paper); cursor: pointer }
.choice input { position: absolute; inset: 0; width: 100%; height: 100%; margin: 0; opacity: 0; cursor: inherit }
.choice strong { font-size: 1.05rem }
.choice:hover { border-color: #dcc59b }
.choice:has(:checked) { border-color: var(--ink); background: #ffe08a }
.choice:has(:focus-visible) { outline: 2px solid var(--ink); outline-offset: 2px }

/* Upright, or on its side. */
@media (width < 56rem) and (orientation: portrait), (height < 34rem) and (orientation: landscape) {
  .choice small { font-size: 0.72rem; line-height: 1.2 }
}

/* Upright, but wider than a phone. */
@media (34rem <= width < 56rem) and (orientation: portrait) {
  .choice { justify-content: start; padding: 0.4rem }
  .choice strong { font-size: 0.82rem }
}

/* Phone. */
@media (width < 34rem), (height < 34rem) and (orientation: landscape) {
  .choice { padding: 0.15rem 0.25rem }
  .choice strong { font-size: 0.75rem; line-height: 1.2 }
}
