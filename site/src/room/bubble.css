.bubble {
  position: absolute;
  z-index: 3;
  bottom: calc(54 * var(--unit));
  translate: -50%;
  display: grid;
  gap: calc(3 * var(--unit));
  width: calc((var(--chair-gap) - 3) * var(--unit));
  padding: calc(4 * var(--unit));
  border-radius: calc(17 * var(--unit));
  background: #fff;
  filter: drop-shadow(0 2px 5px #1c102866);
  transform-origin: 50% 110%;
}

.bubble::after {
  content: "";
  position: absolute;
  top: calc(100% - 1px);
  left: 50%;
  translate: -50%;
  border: calc(10 * var(--unit)) solid transparent;
  border-top-color: #fff;
}

.half {
  position: relative;
  display: grid;
  grid-template-columns: minmax(0, 1fr) calc(50 * var(--unit));
  align-items: center;
  padding: calc(4 * var(--unit)) calc(2 * var(--unit));
  border-radius: calc(13 * var(--unit));
  color: var(--ink);
  font: 600 max(8px, 14 * var(--text-unit)) / 1.05 var(--font-sans);
  letter-spacing: -0.02em;
  text-align: center;
}

.offer { background: var(--offer) }
.wish { background: var(--wish) }
.answered { box-shadow: inset 0 0 0 calc(3 * var(--unit)) var(--heart) }

.answered::after {
  content: "♥";
  position: absolute;
  top: calc(-7 * var(--unit));
  left: calc(-4 * var(--unit));
  color: var(--heart);
  font-size: calc(26 * var(--unit));
  text-shadow: 0 0 2px #fff, 0 0 2px #fff;
}

.sign { display: none; justify-content: center; opacity: 0.7 }
.sign :global(svg) { width: calc(22 * var(--unit)); height: auto }

/* On a phone, only the guests at tea are large enough for the words. */
@container (max-width: 520px) {
  :global(.garden:not(.at-tea)) .words { display: none }
  :global(.garden:not(.at-tea)) .sign { display: flex }
}

@media (prefers-reduced-motion: no-preference) {
  .bubble { animation: pop 0.2s cubic-bezier(0.3, 1.5, 0.6, 1) }
}

@keyframes pop { from { scale: 0.4; opacity: 0 } }
