h2 { margin-bottom: 0.6rem; font-size: 1.45rem }
ol { padding: 0; border-radius: 1.25rem; background: #fff; box-shadow: 0 0 0 1px var(--rule); list-style: none }
li { margin: 0 }
li + li { border-top: 1px solid var(--rule) }

a { display: flex; align-items: center; gap: 0.75rem; padding: 0.6rem 1rem; border-radius: 1.25rem; color: inherit; text-decoration: none }
a:hover h3 { color: var(--heart); text-decoration: underline }
a :global(.portrait) { width: 2.75rem; background: linear-gradient(var(--sky-top), var(--sky-bottom)) }
div { flex: 1 }
h3 { font-size: 1.1rem }
p { color: var(--faded); font-size: 0.92rem }
