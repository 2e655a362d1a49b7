.handle { cursor: grab; outline: none; }
.handle:active { cursor: grabbing; }
.handle:hover { filter: drop-shadow(0 0 5px color-mix(in srgb, var(--slide) 45%, transparent)); }
.handle.selected, .handle:focus-visible { filter: drop-shadow(0 0 7px color-mix(in srgb, var(--slide) 70%, transparent)); }
.handle:is(:hover, :focus-visible, .selected) :global(.block) { stroke: var(--slide); }
