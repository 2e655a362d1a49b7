header { display: flex; align-items: center; justify-content: space-between; gap: 0.75rem; }
/* Their room is set aside, or the plan would shift under a drag as the search starts and ends. */
#spots { display: grid; grid-template-columns: repeat(3, minmax(0, 1fr)); gap: 0.5rem; min-height: 5.2rem; }
#spots.with-kept { min-height: 8rem; }
#spots p { grid-column: 1 / -1; align-self: center; color: var(--muted-foreground); }
.spot {
  display: flex; justify-content: start; align-items: center; gap: 0.55rem; padding: 0.4rem 0.55rem;
  border: 1px solid var(--border); border-radius: var(--radius); text-align: start; white-space: normal;
}
.spot:hover { border-color: var(--signer); }
.spot[aria-pressed="true"] { border-color: var(--signer); background: var(--signer-tint); }
.spot strong, .spot b, .spot small { display: block; line-height: 1.3; }
.spot b { font-size: 0.85rem; font-weight: 600; }
.spot b:not(.warning) { color: var(--good); }
.spot small { color: var(--muted-foreground); font-size: 0.75rem; font-weight: 400; }
.spot em { display: block; color: var(--warning); font-size: 0.75rem; font-style: normal; font-weight: 600; line-height: 1.2; }
.pin {
  display: grid; flex: none; place-items: center; width: 1.6rem; height: 1.6rem; border-radius: 50%;
  background: var(--signer); color: var(--floor); font-weight: 700;
}

.spot-map { fill: var(--signer); pointer-events: none; }
.leader { fill: var(--signer); pointer-events: none; }
.leader line { stroke: var(--signer); stroke-width: 1.5; vector-effect: non-scaling-stroke; }
.spot-pin { cursor: pointer; font-size: 1.5em; }
.spot-pin circle { fill: var(--signer); stroke: var(--floor); stroke-width: 3; }
.spot-pin:hover circle { stroke: var(--signer); }
.spot-pin text { fill: var(--floor); font-weight: 700; text-anchor: middle; dominant-baseline: central; }

@container (width < 39rem) {
  .panel { padding-inline: 0.5rem; }
  #spots { gap: 0.3rem; }
  .pin { position: absolute; inset: 0.25rem 0.25rem auto auto; width: 1.05rem; height: 1.05rem; font-size: 0.7rem; }
  .spot { position: relative; align-items: start; padding: 0.3rem 0.1rem 0.3rem 0.35rem; }
  .spot strong { padding-inline-end: 1.2rem; font-size: 0.875rem; }
}

@container (width < 28rem) {
  .spot :is(small, em) { font-size: 0.66rem; }
}
