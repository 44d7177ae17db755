ol { display: grid; grid-template-columns: repeat(auto-fit, minmax(min(14rem, 100%), 1fr)); gap: 1rem 1.5rem; padding: 0; list-style: none }
li { display: grid; grid-template-columns: auto 1fr; align-content: start; gap: 0.1rem 0.7rem; margin: 0 }
li :global(svg) { grid-row: 1 / 3; width: 1.5rem; height: 1.5rem; color: var(--heart) }
h3 { font-size: 1.1rem }
p { color: var(--faded); font-size: 0.92rem; line-height: 1.35 }
