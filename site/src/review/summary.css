header { display: flex; align-items: center; gap: 1.5rem }
.aunt { flex: none; width: clamp(5rem, 16vw, 9rem) }
h1 { color: var(--faded); font: 600 0.85rem / 1.3 var(--font-sans); letter-spacing: 0.08em; text-transform: uppercase; outline: none }
.result { display: block; margin-bottom: 0.4rem; color: var(--heart); font: 600 clamp(1.7rem, 4.4vw, 2.8rem) / 1.1 var(--font-heading); font-variant-numeric: lining-nums; letter-spacing: 0; text-transform: none }
.opinion { margin-block: 0.3rem 0.5rem; font: 600 clamp(1.35rem, 3.4vw, 2.2rem) / 1.15 var(--font-heading); text-wrap: balance }
.comparison { color: var(--faded) }

dl { display: grid; grid-template-columns: repeat(3, 1fr); gap: 0.6rem }
dl div { display: flex; flex-direction: column-reverse; padding: 0.9rem 0.6rem; border-radius: 1rem; background: var(--wool); color: #fff; text-align: center }
dt { color: inherit; font-size: 0.95rem; font-weight: 600 }
dd { font: 600 2.6rem / 1.1 var(--font-heading); font-variant-numeric: lining-nums }

@media (max-width: 40rem) { header { align-items: start; gap: 0.9rem } }
