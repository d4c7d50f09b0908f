/* The room. */
.room-cottage { --wall: #f3dfb4; --motif: #e3c78e }
.room-bookshop { --wall: #cfe0c3; --motif: #b5cca6 }
.room-houseboat { --wall: #cbe1e8; --motif: #aecdd8 }
.room-hotel { --wall: #f0d6cf; --motif: #e0bcb3 }

.stage .brickwork { fill: #5a3a2b; stroke: none }
.stage .wall { fill: var(--wall); stroke-width: 4 }
.stage .motif { stroke: var(--motif) }
.stage .grid-lines { stroke-width: 1.5; stroke-dasharray: 2 8; opacity: 0.35 }

.stage .hour-hand { stroke-width: 5 }
.stage .minute-hand { stroke: #dc4f3e; stroke-width: 3.5 }

.stage .sleeper { transition: translate 0.3s cubic-bezier(0.3, 1.8, 0.6, 1) }
.stage .sleeper.awake { translate: 4px -20px }
.stage .speech { fill: var(--ink); stroke: none; font: italic 700 32px var(--font-heading); text-anchor: middle }
.stage .snore { stroke: #34507a; stroke-width: 3.5; opacity: 0.7 }
.stage .outside { fill: color-mix(in oklab, #a9dcf7 var(--daylight), #2f2b63) }

.stage .goal .plate { fill: #fff3c4; stroke: #e09a12; stroke-width: 4 }
.stage .goal text { fill: #9a5b00; stroke: none; font: italic 700 34px var(--font-heading); text-anchor: middle }
.stage .step-number circle { fill: var(--ink); stroke: none }
.stage .step-number text { fill: var(--paper); stroke: none; font: 700 13px var(--font-sans); text-anchor: middle }

/* The offer that's lit, and where it leads. */
.ghost-part .part { opacity: 0.8 }
.stage .ghost-part .plate { fill: white; stroke: var(--ink); stroke-width: 4; stroke-dasharray: 10 8 }
.next-square { fill: #ffffff55; stroke: #33241f80; stroke-dasharray: 3 8 }
.exit-arrow { fill: var(--action); stroke-width: 3 }

.hen-tracks rect { fill: #ffc53355; stroke: #e09a12 }
.hen-tracks text { fill: #9a5b00; stroke: none; font: italic 700 42px var(--font-heading); text-anchor: middle }

/* Movement that's only there to keep the picture alive. */
@media (prefers-reduced-motion: no-preference) {
  .running .contraption, .running .flickers, .screen-building .machine .part {
    transform-box: fill-box;
    transform-origin: 50% 100%;
  }

  .screen-building .running .contraption { animation: chug 0.32s infinite alternate ease-in-out }
  .running .flickers { animation: flicker 0.14s infinite alternate }
  .screen-building .machine .part:not(.fired) { animation: clamp-down 0.22s ease-out }
}

@keyframes chug { to { scale: 1.015 0.97 } }
@keyframes flicker { to { scale: 0.92 1.1 } }
@keyframes clamp-down { from { scale: 1.25; opacity: 0.5 } }
