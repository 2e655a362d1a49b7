.seats :global(.wrap) { width: 100%; }
.kept { display: inline-flex; align-items: center; gap: 0.2rem; margin-inline-start: 0.4rem; font-weight: 600; vertical-align: middle; }
