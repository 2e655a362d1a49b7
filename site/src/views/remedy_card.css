p { display: flex; align-items: center; justify-content: space-between; gap: 0.5rem; }
button { flex: none; }
span { color: var(--good); font-weight: 600; text-align: end; }
span.warning { color: var(--warning); }
