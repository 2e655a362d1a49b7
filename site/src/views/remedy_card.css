p { display: grid; grid-template-columns: auto 1fr; align-items: center; gap: 0.15rem 0.5rem; }
span { color: var(--good); font-weight: 600; text-align: end; }
span.warning { color: var(--warning); }
small { grid-column: 1 / -1; color: var(--warning); font-weight: 600; }
