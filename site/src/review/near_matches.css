ul { display: grid; grid-template-columns: repeat(auto-fill, minmax(min(19rem, 100%), 1fr)); gap: 0.8rem; padding: 0; list-style: none }
li { display: grid; align-content: start; gap: 0.55rem; margin: 0; padding: 1rem; border-radius: 1rem; background: #fff; box-shadow: 0 0 0 1px var(--rule) }

.faces { display: flex; align-items: center }
.faces :global(.portrait) { width: 2.75rem; margin-right: -0.35rem }
.names { flex: 1; margin-left: 0.9rem }
h3 { font-size: 1.1rem }
.when { color: var(--faded); font-size: 0.85rem }
strong { padding: 0.1rem 0.6rem; border-radius: 1rem; background: var(--forgetting); color: #fff; font-size: 0.85rem; white-space: nowrap }

.fits, .fails { display: flex; align-items: center; gap: 0.7rem; font-size: 0.92rem; line-height: 1.3 }
li :global(.picture) { flex: none; width: 2.5rem; height: 2.5rem; padding: 0.25rem; border-radius: 0.6rem; background: var(--wish) }
.fits :global(.picture) { box-shadow: inset 0 0 0 2px var(--heart) }
