/* No window meets two queries here that set the same property of an element, so none has to win over
   another. The scripts in test/ read the queries, and try the windows on each side of every edge. */

/* Each window has just one of five layouts. They're chosen in pixels, since each has its own sizes of
   text, and a larger font size mustn't bring on smaller ones. The top bar is either `relative`, above
   the garden, or `absolute`, over its sky. */

/* Roomy: a laptop or a tablet. */
@media (height > 480px) and (width > 640px) {
  .garden { --top-bar: relative; --caption-flow: row; --caption-height: 4.75rem; --headline: 1.3rem; --detail: 0.95rem }
}

/* Upright: a phone. */
@media (height > 480px) and (width <= 640px) {
  .garden { --top-bar: relative; --caption-flow: column; --caption-height: 6.5rem; --headline: 1.1rem; --detail: 0.85rem }
}

/* Sideways: a phone on its side, which has no height to spare for the top bar. */
@media (height <= 480px) and (width > 567px) {
  .garden { --top-bar: absolute; --caption-flow: row; --caption-height: 3.25rem; --headline: 1rem; --detail: 0.8rem }
}

/* Squat: as short, but so narrow that a caption needs more lines. */
@media (height <= 480px) and (479px < width <= 567px) {
  .garden { --top-bar: absolute; --caption-flow: row; --caption-height: 4rem; --headline: 1rem; --detail: 0.8rem }
}

/* Tiny: narrower still, so that the top bar would hide Winnie if it lay over the garden. */
@media (height <= 480px) and (width <= 479px) {
  .garden { --top-bar: relative; --caption-flow: column; --caption-height: 5.5rem; --headline: 1rem; --detail: 0.8rem }
}

.garden { display: grid; grid-template: auto minmax(0, 1fr) auto / minmax(0, 1fr); height: 100dvh; overflow: clip }
.garden > :global(.stage) { grid-row: 2 }

/* The top bar. */

header {
  position: var(--top-bar);
  inset: 0 0 auto;
  z-index: 1;
  display: grid;
  grid-template-columns: 1fr auto 1fr;
  justify-items: start;
  gap: 0.4rem;
  padding: 0.6rem 0.75rem 0;
}

.pill {
  display: flex;
  align-items: center;
  min-height: 2.5rem;
  border-radius: 2rem;
  background: var(--paper);
  white-space: nowrap;
}

.pill :is(a, button) { border-radius: 50% }
.tools { justify-self: end }

h1 { padding-right: 1rem; font-size: 1.1rem }

/* Without room for the title, only a screen reader gets it. It needs a window over 40rem wide, or
   over 48rem from 769px, where the scoreboard spreads into one line. A short layout never has it. */
@media (width <= 40rem), (769px <= width <= 48rem), (height <= 480px) {
  h1 { position: absolute; clip-path: inset(50%) }
}

/* As the window narrows, the count of turns and couples gets smaller, and then takes two lines. */
.progress { gap: 0.9rem; padding: 0 1rem; font-weight: 600; font-variant-numeric: tabular-nums }
@media (width <= 640px) { .progress { font-size: 0.9rem } }
@media (width <= 23rem) { .progress { flex-direction: column; justify-content: center; gap: 0; line-height: 1.15 } }

/* In two lines, the scoreboard is narrow enough to leave Winnie in sight. */
.scoreboard {
  flex-direction: column;
  justify-content: center;
  gap: 0 0.9rem;
  padding: 0 0.45rem;
  border-radius: 0.9rem;
  font-size: 0.9rem;
  font-weight: 600;
  font-variant-numeric: tabular-nums;
  line-height: 1.15;
}

.scoreboard p { display: flex; align-items: center; gap: 0.9rem }
.scoreboard .state { gap: 0.3rem; font-size: 0.75rem; line-height: 1.25 }
.scoreboard :is(.scores span, strong) { --side: var(--heart); color: var(--side) }
.scoreboard :is(.scores, .state) .hers { --side: var(--winnie) }
.scoreboard .state strong { width: 7.6em; border-radius: 1em; background: var(--side); color: #fff; font-weight: inherit; text-align: center }

/* A roomy window that's wider than a tablet has space for it in one. */
@media (height > 480px) and (width > 768px) {
  .scoreboard { flex-direction: row; padding: 0 0.5rem 0 1rem; border-radius: 2rem; font-size: inherit; line-height: inherit }
  .scoreboard .state { gap: 0.9rem; padding-left: 0.9rem; border-left: 1px solid var(--faded); font-size: inherit; line-height: inherit }
}

/* The caption. */

/* It has room for the longest words, so that the guests don't shift as they change. In a typeface
   that's wider than we allowed for, it grows rather than cut them off. */
footer {
  position: relative;
  z-index: 1;
  grid-row: 3;
  display: flex;
  flex-direction: var(--caption-flow);
  align-items: center;
  justify-content: center;
  gap: 0.25rem 1.5rem;
  justify-self: center;
  width: min(46rem, 100% - 1.5rem);
  min-height: var(--caption-height);
  margin-bottom: 0.75rem;
  padding: 0 1rem;
  border-radius: 1.25rem;
  background: var(--paper);
  box-shadow: 0 4px 18px #1c102840;
  text-align: center;
  overflow: clip;
}

.headline { font: 600 var(--headline) / 1.25 var(--font-heading); text-wrap: balance }
.detail { margin-top: 0.15rem; color: var(--faded); font-size: var(--detail); line-height: 1.25; text-wrap: balance }

.time-left { position: absolute; bottom: 0; height: 4px; background: var(--knowable) }
@media (forced-colors: active) { .time-left { background: CanvasText } }

/* In the three short layouts, both bars are slimmer. */
@media (height <= 480px) {
  header { padding-top: 0.3rem }
  .progress { align-self: start; min-height: 1.75rem }
  .scoreboard { align-self: start; min-height: 2rem; font-size: 0.8rem; line-height: 1.1 }
  footer { margin-bottom: 0.3rem }
}

/* The button to skip. */

/* It keeps to the caption's end, so that it doesn't move as the words change. */
footer:has(.skip) { flex-direction: row; gap: 0.4rem }
footer:has(.skip) [role="status"] { flex: 1 }
footer .skip { flex: none; width: 5.2em; padding: 0.2em 0.4em; background: var(--winnie); color: #fff; font-size: var(--detail); line-height: 1.15; white-space: normal }
footer .skip[aria-pressed="true"] { background: none; color: var(--winnie); box-shadow: inset 0 0 0 2px }

/* In every layout but the roomy one, the words close up to make room for it. */
@media (width <= 640px), (height <= 480px) {
  footer:has(.skip) { --headline: 1rem; --detail: 0.8rem; padding: 1px 0.5rem 4px }
  footer:has(.skip) .headline { line-height: 1.1 }
  footer:has(.skip) .detail { margin-top: 0; line-height: 1.15 }
}

/* A skip may end the evening, and a second tap mustn't then land on the aunt's button. Up to 24rem,
   hers reaches under this one, which moves up out of its way. With large text 24rem passes 567px,
   where a sideways caption is too low for that. */
@media (width <= 24rem) and (width <= 567px) { footer .skip { align-self: start; margin-top: 0.5rem } }
