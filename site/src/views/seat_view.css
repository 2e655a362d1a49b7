/* A lit room looks the same whether the page is light or dark. */
svg { display: block; width: 100%; border-radius: var(--radius); }
.ceiling { fill: #ece7dc; }
.ground { fill: #b9a88d; }
.wall { fill: #dcd5c6; }
.wall.side { fill: #cdc5b4; }
.window { fill: #a9a293; stroke: #8b8475; stroke-width: 1; }
.window.bright { fill: #fffbe0; stroke: #f7c531; filter: drop-shadow(0 0 9px #fff3a6); }
.screen { fill: #2563b0; stroke: #1c3f6d; stroke-width: 1; }
.slide-text { fill: #cfe2fa; }

.figure { --clothes: #7d8590; --face: #4f5560; --solid: #8a8479; }
.shade-1 { --clothes: #8f8a80; --face: #5c564d; }
.shade-2 { --clothes: #74827f; --face: #454f4d; }
.speaker { --clothes: #b3621d; --face: #c68e63; }
.interpreter { --clothes: #4d2a99; --face: #edc3a0; }
.culprit, .culprit .sitter { --clothes: #d4685c; --face: #b5352a; --solid: #c9584c; }
.culprit { opacity: 0.82; }
.culprit :is(.speaker, .interpreter) .torso { stroke: #c2372b; stroke-width: 4; }
.torso { fill: var(--clothes); stroke: #0002; stroke-width: 0.5; }
.head, .neck, .hand { fill: var(--face); }
.features, .legs { fill: #35302b; }
.arms { fill: none; stroke: #6a45bd; stroke-width: 8; stroke-linecap: round; stroke-linejoin: round; }
.pillar { fill: var(--solid); }
.lectern { fill: #8f6437; }
.culprit .lectern { fill: var(--solid); }
.platform { fill: #57514a; }

.signing-space { fill: none; stroke: #0d8a73; stroke-width: 1.5; vector-effect: non-scaling-stroke; }
.signing-space.blocked { stroke: #fff; stroke-dasharray: 4 3; filter: drop-shadow(0 0 1px #600); }
