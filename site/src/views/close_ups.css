.outline rect { fill: none; stroke: var(--ink); stroke-width: 1; stroke-dasharray: 4 2; vector-effect: non-scaling-stroke; }
.outline text {
  fill: var(--ink); stroke: var(--floor); stroke-width: 0.4em; stroke-linejoin: round; paint-order: stroke;
  font-size: 1.8em; font-weight: 700; text-anchor: middle; dominant-baseline: central;
}
figure { display: inline-block; max-width: 100%; margin: 0.6rem 0 0; vertical-align: top; break-inside: avoid; }
figure:not(:last-child) { margin-inline-end: 0.3rem; }
figcaption { margin: 0; color: inherit; font-weight: 700; }
svg { display: block; max-width: 100%; outline: 1px dashed #999; outline-offset: -1px; }
