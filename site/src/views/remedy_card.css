p { display: flex; align-items: center; justify-content: space-between; gap: 0.5rem; }
span { color: var(--good); font-weight: 600; }
