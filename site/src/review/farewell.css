nav { display: flex; flex-wrap: wrap; gap: 0.5rem }
a, button { flex: auto; padding-inline: 0.6rem; font-size: 0.92rem }
