main { position: relative; display: grid; gap: 1.75rem; max-width: 70rem; margin: -2.5rem auto 0; padding: 0 1rem 2.5rem }
ul { display: grid; grid-template-columns: repeat(auto-fit, minmax(min(17rem, 100%), 1fr)); gap: 1rem; padding: 0; list-style: none }

li {
  display: grid;
  grid-template: 1fr auto auto / auto 1fr;
  align-items: center;
  gap: 0.75rem 0.9rem;
  margin: 0;
  padding: 1rem;
  border-radius: 1.25rem;
  background: #fff;
  box-shadow: 0 4px 18px #1c102830;
}

li :global(.portrait) { width: 4.5rem; background: linear-gradient(var(--sky-top), var(--sky-bottom)) }
h2 { font-size: 1.45rem }
p { color: var(--faded); font-size: 0.92rem }
.choices { grid-column: 1 / 3; display: flex; gap: 0.5rem }
.choices a { flex: 1 }
.challenge { grid-column: 1 / 3; margin-top: -0.25rem }
.challenge :global(.portrait) { width: 1.75rem; height: 1.75rem }
.best { color: var(--heart); font-size: 0.85rem; font-weight: 600 }
