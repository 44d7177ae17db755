.garden {
  display: grid;
  grid-template: auto minmax(0, 1fr) auto / minmax(0, 1fr);
  height: 100dvh;
  overflow: clip;
}

header, footer { position: relative; z-index: 1 }
header { display: grid; grid-template-columns: 1fr auto 1fr; justify-items: start; gap: 0.4rem; padding: 0.6rem 0.75rem 0 }
h1 { padding-right: 1rem; font-size: 1.1rem }

.pill {
  display: flex;
  align-items: center;
  min-height: 2.5rem;
  border-radius: 2rem;
  background: var(--paper);
  white-space: nowrap;
}

.pill :is(a, button) { border-radius: 50% }
.tools { justify-self: end }
.progress { gap: 0.9rem; padding: 0 1rem; font-weight: 600; font-variant-numeric: tabular-nums }

.scoreboard { gap: 0 0.9rem; padding: 0 0.5rem 0 1rem; font-weight: 600; font-variant-numeric: tabular-nums }
.scoreboard p { display: flex; align-items: center; gap: 0.9rem }
.scoreboard .state { padding-left: 0.9rem; border-left: 1px solid var(--faded) }
.scoreboard :is(.scores span, strong) { --side: var(--heart); color: var(--side) }
.scoreboard :is(.scores, .state) .hers { --side: var(--winnie) }
.scoreboard .state strong { width: 7.6em; border-radius: 1em; background: var(--side); color: #fff; font-weight: inherit; text-align: center }

/* It has room for the longest caption, so that the guests don't shift as the words change. In a
   typeface that's wider than we allowed for, it grows rather than cut one off. */
footer {
  display: flex;
  align-items: center;
  justify-content: center;
  gap: 0.25rem 1.5rem;
  justify-self: center;
  width: min(46rem, 100% - 1.5rem);
  min-height: 4.75rem;
  margin-bottom: 0.75rem;
  padding: 0 1rem;
  border-radius: 1.25rem;
  background: var(--paper);
  box-shadow: 0 4px 18px #1c102840;
  text-align: center;
  overflow: clip;
}

.time-left { position: absolute; bottom: 0; height: 4px; background: var(--knowable) }
@media (forced-colors: active) { .time-left { background: CanvasText } }

.headline { font: 600 1.3rem / 1.25 var(--font-heading); text-wrap: balance }
.detail { margin-top: 0.15rem; color: var(--faded); font-size: 0.95rem; line-height: 1.25; text-wrap: balance }

/* The button keeps to the end, so that it doesn't move as the words change. */
footer:has(.skip) { flex-direction: row; gap: 0.4rem }
footer:has(.skip) [role="status"] { flex: 1 }
footer .skip { flex: none; width: 5.2em; padding: 0.2em 0.4em; background: var(--winnie); color: #fff; font-size: 0.95rem; line-height: 1.15; white-space: normal }
footer .skip[aria-pressed="true"] { background: none; color: var(--winnie); box-shadow: inset 0 0 0 2px }

@media (max-width: 40rem), (769px <= width <= 48rem), (max-height: 480px) { h1 { position: absolute; clip-path: inset(50%) } }

@media (max-width: 640px) {
  .progress { font-size: 0.9rem }
  footer { flex-direction: column; min-height: 6.5rem }
  .headline { font-size: 1.1rem }
  .detail { font-size: 0.85rem }
}

/* In two lines, it's narrow enough to leave Winnie in sight. */
@media (max-width: 768px), (max-height: 480px) {
  .scoreboard { flex-direction: column; justify-content: center; padding: 0 0.45rem; border-radius: 0.9rem; font-size: 0.9rem; line-height: 1.15 }
  .scoreboard .state { gap: 0.3rem; padding: 0; border: 0; font-size: 0.75rem; line-height: 1.25 }
}

@media (max-width: 23rem) {
  .progress { flex-direction: column; justify-content: center; gap: 0; line-height: 1.15 }
}

@media (max-height: 480px) {
  header { position: absolute; inset: 0 0 auto; padding-top: 0.3rem }
  .garden { grid-template-rows: minmax(0, 1fr) auto }
  .progress { align-self: start; min-height: 1.75rem }
  .scoreboard { align-self: start; min-height: 2rem; font-size: 0.8rem; line-height: 1.1 }
  footer { flex-direction: row; min-height: 3.25rem; margin-bottom: 0.3rem }
  .headline { font-size: 1rem }
  .detail { font-size: 0.8rem }
}

/* A short window that's narrow too needs more lines for a caption. */
@media (max-height: 480px) and (max-width: 567px) { footer { min-height: 4rem } }

/* Narrower still, the top bar would hide Winnie if it lay over the garden. */
@media (max-height: 480px) and (max-width: 479px) {
  header { position: relative }
  .garden { grid-template-rows: auto minmax(0, 1fr) auto }
  footer { flex-direction: column; min-height: 5.5rem }
}

/* On a phone, the words close up to make room for the button. */
@media (max-width: 640px), (max-height: 480px) {
  footer:has(.skip) { padding: 1px 0.5rem 4px }
  footer:has(.skip) .headline { font-size: 1rem; line-height: 1.1 }
  footer:has(.skip) .detail { margin-top: 0; font-size: 0.8rem; line-height: 1.15 }
  footer .skip { font-size: 0.8rem }
}

/* A skip may end the evening, and a second tap mustn't then land on the aunt's button. */
@media (max-width: 24rem) and (max-width: 567px) { footer .skip { align-self: start; margin-top: 0.5rem } }
