.threads { position: absolute; inset: 0; overflow: visible; filter: drop-shadow(0 0 1.5px var(--ink)) }
.threads path { fill: none; stroke: var(--knowable); stroke-width: 6 }

.halo, .memory, .order { position: absolute; translate: -50% }
.halo { top: calc(-48 * var(--unit)); width: calc(96 * var(--unit)); aspect-ratio: 1; border-radius: 50%; background: var(--knowable) }

.memory {
  z-index: 2;
  bottom: calc(50 * var(--unit));
  display: flex;
  gap: calc(2 * var(--unit));
  padding: calc(3 * var(--unit));
  border-radius: calc(12 * var(--unit));
  background: #fff;
  box-shadow: 0 1px 4px #1c102866;
}

.memory span { padding: calc(2 * var(--unit)); border-radius: calc(9 * var(--unit)) }
.memory :global(.picture) { display: block; width: calc(38 * var(--unit)); max-width: none }
.offer { background: var(--offer) }
.wish { background: var(--wish) }

.unheard { padding-inline: calc(14 * var(--unit)); color: var(--faded); font: 700 calc(28 * var(--unit)) / 1.25 var(--font-heading) }
.unheard:not(.picked) { opacity: 0.6 }
.picked { box-shadow: 0 0 0 calc(4 * var(--unit)) var(--ink) }

.order {
  z-index: 2;
  bottom: calc(-60 * var(--unit));
  padding: 0 0.55em;
  border-radius: 1em;
  background: var(--ink);
  box-shadow: 0 0 0 calc(2 * var(--unit)) #fff;
  color: #fff;
  font: 700 max(10px, 20 * var(--unit)) / 1.4 var(--font-sans);
}

@media (prefers-reduced-motion: no-preference) {
  .recalled { transition: left 0.9s ease-in-out, top 0.9s ease-in-out }
}
