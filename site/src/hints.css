div { display: flex; align-items: center; gap: 0.6rem; }
button { flex: none; }
p { color: var(--brass); font-size: 0.82rem; }
