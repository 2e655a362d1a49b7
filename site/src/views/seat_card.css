#seat { outline: none; }
header { display: flex; align-items: center; gap: 0.15rem; }
.verdict { margin-inline: 0.5rem auto; }
ul { display: grid; gap: 0.3rem; margin: 0; padding: 0; list-style: none; }
li { display: grid; grid-template-columns: auto 1fr; gap: 0.4rem; margin: 0; }
li :global(svg) { margin-top: 0.2em; color: var(--bad); }
li.clear :global(svg) { color: var(--good); }
li.caution :global(svg) { color: var(--warning); }
dl { display: grid; grid-auto-flow: column; grid-auto-columns: 1fr; grid-template-columns: none; gap: 0.75rem; margin: 0; }
dl > div { display: block; }
dt { color: var(--muted-foreground); font-size: 0.9em; font-weight: 400; }
dd { margin: 0; font-size: 1.1rem; font-weight: 600; font-variant-numeric: tabular-nums; }
.bar, .bar span { display: block; height: 4px; border-radius: 2px; background: var(--accent); }
.bar span { background: var(--good); }
.over dd { color: var(--bad); }
.over .bar span { background: var(--bad); }
#sitter { overflow-wrap: anywhere; }
