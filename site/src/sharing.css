.sharing { display: flex; flex-wrap: wrap; align-items: center; gap: 0.25rem }
button { padding-inline: 0.5rem }
p { margin: 0 0.5rem; color: var(--faded); font-size: 0.85rem }
input { flex: 1 1 100%; min-width: 0 }
