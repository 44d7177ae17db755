ol { padding: 0.25rem 1rem; border-radius: 1rem; background: #fff; box-shadow: 0 0 0 1px var(--rule); list-style: none }
li { display: grid; grid-template-columns: auto 15rem minmax(0, 1fr); align-items: center; gap: 0.3rem 1rem; margin: 0; padding-block: 0.5rem }
li + li { border-top: 1px solid var(--rule) }

.faces { display: flex }
.faces :global(.portrait) { width: 2.5rem; margin-right: -0.35rem }
h3 { font-size: 1.05rem }
.wait { color: var(--faded); font-size: 0.85rem }

.lane {
  display: grid;
  grid-template: 1rem 1rem / repeat(var(--turns), minmax(0, 1fr));
  place-items: center;
  background: linear-gradient(var(--rule) 0 0) center / 100% 2px no-repeat;
}

.band { grid-row: 1 / 3; place-self: stretch; border-radius: 1rem; background: color-mix(in srgb, var(--knowable) 55%, #fff) }
.dot { width: min(0.7rem, 100%); aspect-ratio: 1; border-radius: 50%; background: var(--color); box-shadow: 0 0 0 1px #3a244070 }
.upper { grid-row: 1 }
.lower { grid-row: 2 }
.heart { grid-row: 1 / 3; display: flex; justify-content: center; width: 0; color: var(--wool, var(--heart)) }
.heart :global(svg) { flex: none; width: 1.3rem; max-width: none; height: 1.3rem; fill: currentColor }

@media (max-width: 44rem) {
  li { grid-template-columns: auto 1fr }
  .lane { grid-column: 1 / 3 }
}

@media (forced-colors: active) {
  .band { forced-color-adjust: none; outline: 1px solid CanvasText; background: var(--forced-gold) }
  .dot { forced-color-adjust: none; background: CanvasText; box-shadow: 0 0 0 1px CanvasText }
}
