.party-fields { display: grid; flex: 1; grid-template-columns: 1.15fr 1fr; gap: 0.4rem 0.5rem; min-width: 0; padding-block: 0.25rem; }
.party-fields > :global(*) { min-width: 0; }
.name { display: grid; grid-column: 1 / -1; grid-template-columns: minmax(0, 1fr) auto; align-items: end; gap: 0.3rem; }
