.pick {
  position: absolute;
  left: calc(var(--chair-gap) / -2 * var(--unit));
  top: calc(-48 * var(--unit));
  width: calc(var(--chair-gap) * var(--unit));
  height: calc(148 * var(--unit));
  border-radius: calc(22 * var(--unit));
  background: none;
  cursor: pointer;
  touch-action: manipulation;
  -webkit-tap-highlight-color: transparent;
}

.pick:focus-visible { outline: 3px solid #fff; box-shadow: 0 0 0 7px var(--ink) }
.pick[aria-disabled="true"] { pointer-events: none; outline: none; box-shadow: none }

.spotlight {
  position: absolute;
  width: calc(124 * var(--unit));
  aspect-ratio: 1;
  translate: -50% -50%;
  background: radial-gradient(closest-side, #fff6d8 45%, #fff6d800);
  pointer-events: none;
}

/* During a swap, everything dims but the two who are walking. */
.trails { position: absolute; inset: 0; z-index: 4; overflow: visible; pointer-events: none; animation: appear 0.4s }
.trails rect { fill: #1c102870 }
.trails path { fill: none; stroke: #fff6d8; stroke-width: 6; stroke-dasharray: 0 16 }

/* Whoever is further down the garden is in front. */
.is-walking { z-index: calc(var(--y)) }

@keyframes appear { from { opacity: 0 } }

@media (hover: hover) {
  .attendee :global(.figure) { transition: scale 0.15s }
  .pick:hover ~ :global(.guest) :global(.figure) { scale: 1.06 }
}

/* A new couple glides from their chairs. What's eased is the share of the way that's left, since
   easing their position would leave dancers behind whenever the dance floor moved. */
@property --way-left { syntax: "<number>"; inherits: false; initial-value: 1 }

.is-dancing {
  --way-left: 0;
  margin-left: calc(var(--way-left) * (var(--chair-x) - var(--x)) * var(--unit));
  margin-top: calc(var(--way-left) * (var(--chair-y) - var(--y)) * var(--unit));
}

@media (prefers-reduced-motion: no-preference) {
  .is-dancing { transition: --way-left 0.9s ease-in-out }
}
