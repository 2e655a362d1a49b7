.sight-lines { pointer-events: none; }
.cone { fill: var(--signer-tint); stroke: var(--signer); stroke-width: 1; }
.cone.blocked { fill: color-mix(in srgb, var(--bad) 14%, transparent); stroke: var(--bad); }
line { stroke-width: 2.5; stroke-dasharray: 2 8; stroke-linecap: round; }
.to-speaker { stroke: var(--speaker); }
.to-screen { stroke: var(--slide); }
.culprit { fill: none; stroke: var(--bad); stroke-width: 4; }
.viewer { fill: none; stroke: var(--signer); stroke-width: 4; }
