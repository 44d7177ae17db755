.scarf { display: grid; grid-template-columns: repeat(auto-fit, minmax(2.6rem, 1fr)); row-gap: 0.9rem; padding: 0.6rem 1rem 0 }

.stripe {
  position: relative;
  display: grid;
  place-content: center;
  justify-items: center;
  gap: 0.1rem;
  height: 3.75rem;
  border-radius: 0;
  background: var(--stitches), var(--wool);
  box-shadow: inset -1px 0 #00000030;
  color: #fff;
  font-size: 0.8rem;
  font-weight: 700;
  cursor: pointer;

  --stitches: linear-gradient(45deg, #fff0 42%, #ffffff1c 43% 57%, #fff0 58%) 0 0 / 7px 12px,
    linear-gradient(-45deg, #0000 42%, #00000018 43% 57%, #0000 58%) 0 6px / 7px 12px;
}

.stripe :global(svg) { width: 1.2rem; height: 1.2rem }
.stripe[aria-pressed="true"] { z-index: 1; border-radius: 0.4rem; box-shadow: 0 0 0 3px var(--paper), 0 0 0 5px var(--ink) }
.stripe:focus-visible { outline-offset: 6px }

/* The tassels. */
.stripe:first-child::before, .stripe:last-child::after {
  content: "";
  position: absolute;
  inset-block: 0.15rem;
  width: 1rem;
  background: repeating-linear-gradient(var(--wool) 0 3px, #0000 3px 7.4px);
}

.stripe:first-child::before { right: 100% }
.stripe:last-child::after { left: 100% }

.bobble { width: 0.95rem; height: 0.95rem; border-radius: 50%; background: var(--knowable); box-shadow: 0 0 0 2px var(--paper) }
.stripe .bobble { position: absolute; top: -0.5rem; left: 50%; translate: -50% }

.legend { display: flex; flex-wrap: wrap; gap: 0.2rem 1.1rem; padding: 0; list-style: none; font-size: 0.88rem }
.legend li { display: flex; align-items: center; gap: 0.35rem; margin: 0; color: var(--wool) }

@media (forced-colors: active) {
  .bobble { forced-color-adjust: none; border: 2px solid CanvasText; background: var(--forced-gold); box-shadow: 0 0 0 2px Canvas }
}
