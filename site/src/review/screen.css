/* The margins are in pixels, so that large text doesn't shrink the replay and the names in it. */
.review { display: grid; grid-template-columns: minmax(0, 1fr); gap: 2rem; max-width: 76rem; margin-inline: auto; padding: 1.75rem clamp(12px, 3vw, 32px) 3rem }
.top { display: grid; grid-template-columns: 1fr 25rem; align-items: center; gap: 0.75rem 2rem }
.top > :global(header) { grid-row: span 2 }

.review :global(section) { display: grid; grid-template-columns: minmax(0, 1fr); gap: 0.8rem }
.review :global(h2) { font-size: 1.6rem }
.review :global(.lead) { margin-top: -0.6rem; color: var(--faded) }

@media (max-width: 56rem) { .top { grid-template-columns: 1fr } }
