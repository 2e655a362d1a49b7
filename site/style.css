@import "stet/look";

@palette { color: #0d6b5f; gray: warm }

:root {
  --font-size: 14px;
  --font-heading: "Iowan Old Style", Charter, Georgia, serif;
  --spacing: 3.5px;
  --top-height: 4rem;
}

/* The colors of the drawings. They're set again inside .light, so that paper is always light. */
:root, .light {
  --desk: light-dark(#f3efe7, #171614);
  --floor: light-dark(#fffdf8, #22211e);
  --floor-line: light-dark(#ece6d9, #302e2a);
  --ink: light-dark(#33302b, #d9d4ca);
  --good: light-dark(#0d6b5f, #5fd4bf);
  --good-tint: light-dark(#d7f2ea, #173d37);
  --companion: light-dark(#1d4f91, #9cc6f8);
  --companion-tint: light-dark(#dce9fa, #1b3250);
  --bad: light-dark(#c2372b, #ff8a7a);
  --rejected: light-dark(#f0ece4, #2d2b27);
  --rejected-edge: light-dark(#c4bdaf, #57534b);
  --signer: light-dark(#6238b8, #b9a0ff);
  --signer-tint: light-dark(#6238b81f, #b9a0ff29);
  --speaker: light-dark(#a4520f, #f0a868);
  --slide: light-dark(#2563b0, #7db4f5);
  --sun: #f7c531;
  --skin: #e3b48f;
  --wood: #b88a58;
  --stone: light-dark(#6d685f, #9b958a);
}

@media screen { body { background: var(--desk); } }
@media print {
  .app:has(#sheet) > :is(.top, .workspace, .question) { display: none; }

  /* The preview may open as printing starts, and paper would keep the first frame of its fade. */
  * { animation: none !important; }
}
@page { margin: 14mm; }

.top {
  display: flex; align-items: center; justify-content: space-between; gap: 0.5rem 1rem;
  min-height: var(--top-height); padding: 0.5rem 1rem;
}
.top h1 { display: flex; align-items: center; gap: 0.5rem; margin: 0; font-size: 1.35rem; line-height: 1.2; }
.top h1 svg { color: var(--signer); }
.top hgroup p { margin: 0; color: var(--muted-foreground); }
.actions { flex-wrap: nowrap; --gap: 0.3rem; }

.workspace {
  display: grid; grid-template-columns: 18rem minmax(0, 1fr) 24rem; grid-template-areas: "setup board findings";
  gap: 0.75rem; height: max(36rem, 100dvh - var(--top-height)); padding: 0 1rem 1rem;
}
.findings { grid-area: findings; display: grid; grid-auto-rows: max-content; gap: 0.75rem; overflow-y: auto; }

.panel {
  display: grid; grid-auto-rows: max-content; gap: 0.65rem; padding: 0.85rem;
  border: 1px solid var(--border); border-radius: calc(var(--radius) * 1.5); background: var(--card);
}
.panel h2 { margin: 0; font-size: 1.15rem; }
.panel p { margin: 0; }
.panel :is(p, li) { text-wrap: pretty; }

.legend { display: flex; flex-wrap: wrap; justify-content: center; gap: 0.1rem 0.9rem; margin: 0; padding: 0; list-style: none; font-size: 0.9em; }
.legend li { display: flex; align-items: center; gap: 0.4rem; margin: 0; }
.swatch { width: 0.95rem; height: 0.95rem; border: 2px solid var(--good); border-radius: 0.25rem; print-color-adjust: exact; }
.swatch.reserved { background: var(--good); }
.swatch.companion { border-color: var(--companion); border-radius: 50%; background: var(--companion-tint); }
.swatch.recommended { background: var(--good-tint); }
.swatch.taken {
  --stroke: transparent 42%, var(--stone) 0 58%, transparent 0;
  border: 1px solid var(--stone); background: linear-gradient(45deg, var(--stroke)), linear-gradient(-45deg, var(--stroke));
}
.swatch.rejected { border: 1px solid var(--rejected-edge); background: var(--rejected); }

.verdict { padding: 0.1rem 0.6rem; border-radius: 1rem; font-size: 0.9em; font-weight: 600; }
.verdict.reserved { background: var(--good); color: var(--floor); }
.verdict.companion { background: var(--companion-tint); color: var(--companion); }
.verdict.recommended { background: var(--good-tint); color: var(--good); }
.verdict.taken { background: var(--stone); color: var(--floor); }
.verdict.rejected { background: var(--destructive-soft); color: var(--destructive); }

/* On a tablet, the measurements go under the plan. */
@media screen and (max-width: 75rem) {
  .workspace {
    grid-template: "board findings" max(36rem, 100dvh - var(--top-height) - 4rem) "setup findings" auto / minmax(0, 1fr) 22rem;
    height: auto;
  }
  .top hgroup p { display: none; }
}

@media screen and (max-width: 50rem) {
  .top { flex-wrap: wrap; padding-inline: 0.6rem; }
  .actions { flex: 1; justify-content: space-between; }
  .workspace { grid-template: "board" min(100vw + 15rem, 50rem) "findings" auto "setup" auto / minmax(0, 1fr); padding-inline: 0.6rem; }
}

/* A touch screen's buttons are larger, and a phone hasn't room for them all at that size. */
@media screen and (max-width: 30rem) {
  .actions { flex-wrap: wrap; --gap: 0; }
  .actions .ghost { width: 2.4rem; min-width: 0; padding-inline: 0; }
  .actions .primary svg { display: none; }
}
