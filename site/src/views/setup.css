.setup { grid-area: setup; overflow-y: auto; padding-top: 0.35rem; }
.fields { display: grid; grid-template-columns: 1fr 1fr; gap: 0.55rem 0.6rem; align-items: start; }
.fields > :global(*) { min-width: 0; }
.fields > :global(:is(.whole, small, h3)) { grid-column: 1 / -1; }
.fields > :global(small) { color: var(--muted-foreground); }
h3 { margin: 0.4rem 0 0; font: 600 1rem var(--font-sans); }
.additions { display: flex; flex-wrap: wrap; gap: 0.3rem; }
.additions button { flex: 1; }
.pieces { margin: 0 -0.45rem; padding: 0; list-style: none; outline: none; }
li { margin: 0; border-radius: var(--radius); }
li:hover, li.open { background: var(--secondary); }
li .fields { padding: 0.1rem 0.45rem 0.65rem; }
.title { display: flex; align-items: center; }
.title .plain { display: flex; flex: 1; justify-content: start; align-items: center; gap: 0.5rem; padding: 0.4rem 0.45rem; }
.open .title .plain { font-weight: 600; }
