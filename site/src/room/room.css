.stage { container-type: size; display: grid; place-items: center; min-height: 0 }

/* Everything in the room is measured in --unit, which is one unit of the floor plan. Its text has a
   unit of its own, which large_text.css may enlarge. */
.room {
  --unit: min(100cqw / var(--width), 100cqh / var(--height));
  --text-unit: var(--unit);
  position: relative;
  isolation: isolate;
  width: calc(var(--width) * var(--unit));
  height: calc(var(--height) * var(--unit));
  user-select: none;
}

.spot {
  position: absolute;
  left: calc(var(--x) / var(--width) * 100%);
  top: calc(var(--y) / var(--height) * 100%);
  width: 0;
  height: 0;
}

.guest {
  position: absolute;
  left: calc(-50 * var(--unit));
  top: calc(-46 * var(--unit));
  width: calc(100 * var(--unit));
  height: calc(170 * var(--unit));
  transform-origin: 50% 27%;
  transition: scale 0.9s ease-in-out;
  pointer-events: none;
}

.above-table { display: block; clip-path: inset(-20%); transition: clip-path 0.25s }
.seated .above-table { clip-path: inset(-20% -20% 38.8%) }

.place-card {
  position: absolute;
  left: 50%;
  top: calc(112 * var(--unit));
  translate: -50%;
  padding: 0 0.45em;
  border-radius: 0.3em;
  background: #fffaf0;
  color: var(--ink);
  font: 600 max(11px, 19 * var(--text-unit)) / 1.35 var(--font-heading);
}

.guest :global(.figure) { transform-origin: 50% 100% }
.dancing { z-index: clamp(0, var(--y) - 130, 1); scale: 0.56 }
.dancing .place-card { display: none }

@media (prefers-reduced-motion: no-preference) {
  .dancing::after {
    content: "♥";
    position: absolute;
    inset: -22% 0 auto;
    color: #ff7f9e;
    font-size: calc(38 * var(--unit));
    text-align: center;
    animation: float 3s calc(var(--x) * -37ms) infinite ease-out;
  }

  .guest :global(.eyes) { transform-origin: 0 47px; animation: blink 5s calc(var(--x) * -17ms) infinite }
  .talking :global(.head) { transform-origin: 50px 70px; animation: sway 0.45s 4 alternate ease-in-out }
  .walking :global(.figure) { animation: sway 0.2s infinite alternate ease-in-out }
  .dancing :global(.figure) { animation: sway 0.7s infinite alternate ease-in-out }
}

@keyframes blink { 0%, 96%, 100% { scale: 1 } 98% { scale: 1 0.1 } }
@keyframes sway { from { rotate: -4deg } to { rotate: 4deg } }
@keyframes float { from { opacity: 0 } 15% { opacity: 1 } 60%, to { opacity: 0; translate: 0 -90% } }
