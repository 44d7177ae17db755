/* With large text, the commentary widens only if the garden has width to spare. */
.replay { display: grid; grid-template-columns: max(320px, 26%) minmax(0, 1fr); gap: 1rem 24px; margin-top: 0.4rem }
.window { display: grid; width: 100%; max-height: 72vh; overflow: clip; border-radius: 1rem }
figcaption { margin-top: 0.4rem; color: var(--faded); font-size: 0.85rem }

.commentary { align-self: start; padding: 1rem; border-radius: 1rem; background: #fff; box-shadow: 0 0 0 1px var(--rule) }
nav { display: flex; align-items: center; justify-content: space-between; margin-bottom: 0.9rem }
h3 { font-size: 1.2rem }
.note { display: grid; gap: 0.75rem }

.mark {
  display: flex;
  align-items: center;
  justify-content: center;
  gap: 0.4rem;
  padding: 0.4rem;
  border-radius: 0.6rem;
  background: var(--wool);
  color: #fff;
  font-weight: 700;
}

.picks, .outcome, .nothing { color: var(--faded) }
.speech { display: flex; align-items: start; gap: 0.75rem }
.speech :global(.portrait) { width: 3rem }
.remark { font: 1.15rem / 1.35 var(--font-heading) }

.knowable { display: grid; gap: 0.3rem; padding: 0; list-style: none }
.knowable li { margin: 0; padding: 0.25rem 0.7rem; border-left: 5px solid var(--knowable); border-radius: 0.3rem; background: #fff4d2 }

@media (max-width: 56rem) { .replay { grid-template-columns: minmax(0, 1fr) } }
