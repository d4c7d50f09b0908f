/* A rack for each action, with a bin for each device that takes it. */
.stockroom { display: grid; grid-template: auto repeat(6, minmax(3.3rem, 1fr)) / minmax(0, 1fr); gap: 0.2rem }
.stockroom header { display: flex; flex-wrap: wrap; align-items: baseline; gap: 0 0.5rem }
.stockroom small { font-size: 0.72rem }

.rack { display: grid; grid-template: minmax(0, 1fr) / 2.4rem minmax(0, 1fr); padding: 0.2rem; border: 2px dashed transparent; border-radius: 10px }
.rack.wanted { background: color-mix(in oklab, var(--action) 38%, white) }
.rack.next { border-color: var(--action) }
.rack > .action { flex-direction: column; justify-content: center; font-size: 0.75rem }
.rack > .action svg { width: 1.5rem; height: 1.5rem }
.rack ul { display: grid; grid-template: minmax(0, 1fr) / repeat(4, minmax(0, 1fr)); gap: 0.2rem; padding: 0; list-style: none }

.bin {
  position: relative;
  display: grid;
  grid-template: minmax(0, 1fr) auto / 1fr auto;
  padding: 0.1rem 0.25rem;
  border-radius: 7px;
  background: var(--paper);
  font-size: 0.8rem;
  line-height: 1.1;
}

.bin > svg { grid-column: 1 / -1; width: 100%; height: 100% }
.bin .habits { display: flex; align-items: center }
.bin .habits svg { width: 1rem; height: 1rem }
.bin.sold-out { background: none }
.bin:is(.sold-out, .out-of-order) > :not(b, strong) { opacity: 0.25; filter: grayscale(1) }
.bin.out-of-order strong { position: absolute; inset: auto 0 0; padding: 0.1rem; border-radius: 0 0 7px 7px; background: #a3291a; color: white; font-size: 0.68rem; line-height: 1; text-align: center }

/* Upright, or on its side: the page scrolls, so the racks have a height of their own. */
@media (width < 56rem) and (orientation: portrait), (height < 34rem) and (orientation: landscape) {
  .stockroom { grid-template-rows: auto repeat(6, 4.4rem) }
}
