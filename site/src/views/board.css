/* The hint starts after the tabs, and takes two lines if it has to. */
.hint { position: absolute; inset: 0.4rem 0 auto 12rem; margin: 0; color: var(--muted-foreground); text-align: end; }
@container (width < 35rem) { .hint { top: 0.1rem; font-size: 0.8rem; line-height: 1.2; text-wrap: balance; } }

.board { container-type: inline-size; position: relative; grid-area: board; display: grid; grid-template: auto minmax(0, 1fr) / minmax(0, 1fr); gap: 0.5rem; min-height: 0; }
.showing-plan, .showing-table { margin: 0; }
.showing-plan { display: grid; grid-template: minmax(0, 1fr) auto auto / minmax(0, 1fr); gap: 0.5rem; padding: 0; }
.showing-table {
  --background: var(--card); overflow: auto; padding: 0.85rem; border: 1px solid var(--border); border-radius: calc(var(--radius) * 1.5); background: var(--card);
}

/* The zoom buttons sit beside the key, where they cover none of the room. */
.showing-plan :global(.zoomable) { overflow: visible; }
.showing-plan :global(.zoomable-buttons) { inset: calc(100% + 0.4rem) 0 auto auto; }
.showing-plan :global(.legend) { justify-content: start; align-content: center; min-height: 2.2rem; margin-inline-end: 7.5rem; }
