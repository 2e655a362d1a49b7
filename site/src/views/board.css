.board { grid-area: board; display: grid; grid-template: auto minmax(0, 1fr) / minmax(0, 1fr); gap: 0.5rem; min-height: 0; }
.showing-plan, .showing-table { margin: 0; }
.showing-plan { display: grid; grid-template: minmax(0, 1fr) auto auto / minmax(0, 1fr); gap: 0.5rem; padding: 0; }
.showing-table {
  overflow: auto; padding: 0.85rem; border: 1px solid var(--border); border-radius: calc(var(--radius) * 1.5); background: var(--card);
}
