text { text-anchor: middle; dominant-baseline: central; fill: var(--ink); }
.floor { fill: var(--floor); }
.grid { stroke: var(--floor-line); stroke-width: 1; vector-effect: non-scaling-stroke; }
.walls { fill: none; stroke: var(--ink); stroke-width: 10; stroke-linejoin: round; }
.dimension { fill: var(--muted-foreground); font-size: 0.9em; }
.grip { fill: transparent; }
.tag { font-weight: 600; font-size: 0.9em; }

.chair { --edge: var(--rejected-edge); --cushion: var(--rejected); --label: var(--muted-foreground); }
.chair.recommended { --edge: var(--good); --cushion: var(--good-tint); --label: var(--good); }
.chair.reserved { --edge: var(--good); --cushion: var(--good); --label: var(--floor); }
.chair.companion { --edge: var(--companion); --cushion: var(--companion-tint); --label: var(--companion); }
.chair.taken { --edge: var(--stone); --cushion: var(--floor); --label: var(--ink); }
.cushion { fill: var(--cushion); stroke: var(--edge); stroke-width: 3; }
.rejected .cushion, .taken .cushion { stroke-width: 1; }
.cross { stroke: var(--edge); stroke-width: 5; }
.backrest { stroke: var(--edge); stroke-width: 5; stroke-linecap: round; }
.chair text { fill: var(--label); font-weight: 700; letter-spacing: -0.04em; }
.rejected text, .taken text { font-weight: 400; }
.padlock circle { fill: var(--floor); stroke: var(--ink); stroke-width: 1.5; }
.padlock rect { fill: var(--ink); }
.shackle { fill: none; stroke: var(--ink); stroke-width: 2.5; }

.interpreter { --figure: var(--signer); }
.lectern { --figure: var(--speaker); }
.signing-space { fill: color-mix(in srgb, var(--signer) 10%, var(--floor)); stroke: var(--signer); stroke-width: 2; stroke-dasharray: 7 5; }
.signing-space.on-riser { stroke-width: 4; stroke-dasharray: none; }
.arms { fill: none; stroke: var(--figure); stroke-width: 7; stroke-linecap: round; }
.shoulders { fill: var(--figure); }
.head, .hand { fill: var(--skin); stroke: var(--figure); stroke-width: 2; }
.desk { fill: var(--wood); }
.facing { fill: var(--figure); }
.lectern .facing { fill: var(--floor); }
.interpreter .tag, .lectern .tag {
  fill: var(--figure); stroke: var(--floor); stroke-width: 0.25em; stroke-linejoin: round; paint-order: stroke;
  pointer-events: none;
}

.pillar circle { fill: var(--stone); }
.pillar text { fill: var(--floor); font-weight: 600; }
.screen .pane { fill: var(--slide); }
.screen .tag { fill: var(--slide); }
.window .pane { fill: var(--rejected-edge); stroke: var(--ink); stroke-width: 2; }
.window.bright .pane { fill: var(--sun); }
.window .tag { fill: var(--muted-foreground); font-weight: 500; }
.daylight { fill: var(--sun); opacity: 0.13; pointer-events: none; }
.block { fill: transparent; stroke: var(--rejected-edge); stroke-width: 1.5; stroke-dasharray: 3 7; }
.mark.blocked { fill: var(--bad); opacity: 0.7; }
.mark.glare { fill: var(--sun); stroke: #b88a00; }
.mark.strain { fill: var(--slide); opacity: 0.75; }
