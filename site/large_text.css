/* All that the page does about a large font size in the browser. */

/* Text follows that size, but stops growing before the window is fewer rems across or down than the
   screen needs. It never stops below the usual 16px. */
html {
  --rems-across: 20;
  --rems-down: 1;
  font-size: min(1rem, max(16px, min(100vw / var(--rems-across), 100svh / var(--rems-down))));
}

/* The garden can't scroll, so it needs more. How much goes by its layout, in play/garden.css. */
@media (height > 480px) and (width > 640px) { html:has(.garden) { --rems-across: 40; --rems-down: 30 } }
@media (height > 480px) and (width <= 640px) { html:has(.garden) { --rems-across: 20; --rems-down: 30 } }
@media (height <= 480px) { html:has(.garden) { --rems-across: 36; --rems-down: 20 } }

/* The top bar and the caption take up to 10.5rem, so the room between them shrinks as text grows.
   Its names and bubbles mustn't, so they go by the unit that it would have had at 16px. */
.garden .room {
  --text-unit: min(100cqw / var(--width), (100cqh + 10.5 * max(0px, 1rem - 16px)) / var(--height));
}
