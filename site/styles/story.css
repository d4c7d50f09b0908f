/* The list of steps, and the subtitles under a replay. */
.story { display: grid; grid-template-rows: auto minmax(0, 1fr); gap: 0.4rem }

/* A reversed column stays scrolled to its end as steps are added. */
.story .scroll { display: flex; flex-direction: column-reverse; overflow-y: auto }
.story ol { flex: 1; padding: 0; list-style: none; counter-reset: step }
.story li { display: flex; align-items: baseline; gap: 0.5rem; padding: 0.22rem 0.3rem; border-radius: 7px; font-size: 0.85rem; line-height: 1.25; counter-increment: step }
.story li::before { content: counter(step); flex: 0 0 1.5rem; border-radius: 1rem; background: color-mix(in oklab, var(--action) 45%, white); font-size: 0.75rem; font-weight: 700; line-height: 1.5; text-align: center }
.screen-replay .story li:last-child { background: white }

.subtitles { display: grid; grid-template-columns: 1fr auto; align-items: center; gap: 1rem; padding: 0.6rem 2rem; text-align: center }
.subtitle { font: italic 2rem/1.2 var(--font-heading) }
.subtitle b { margin-inline-end: 0.3em; color: #c8432f; font-style: normal }
.subtitles .exchange { display: flex; justify-content: center; align-items: center; gap: 0.6rem; margin-top: 0.6rem; font-size: 1.15rem }

/* Upright. */
@media (width < 56rem) and (orientation: portrait) {
  .story .scroll { max-height: 22rem }
  .subtitles { grid-template: 7.5rem auto / 1fr; padding: 0.6rem }
  .subtitle { font-size: 1.3rem }
}

/* On its side. */
@media (height < 34rem) and (orientation: landscape) {
  .story .scroll { max-height: 14rem }
  .subtitles { grid-template: 1fr auto / 1fr; padding: 0.5rem }
  .subtitle { font-size: 1.3rem }
}
