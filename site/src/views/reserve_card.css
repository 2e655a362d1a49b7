.request { display: grid; grid-template-columns: 7.5rem 1fr; gap: 0.75rem; align-items: center; }
.outcome {
  display: grid; align-content: center; min-height: 4.6rem; padding: 0.4rem 0.75rem; border-radius: var(--radius);
  background: var(--good-tint); color: var(--good);
}
.outcome.short { background: var(--warning-soft); color: var(--warning); }
.outcome strong { display: flex; gap: 0.4rem; align-items: center; font-size: 0.95rem; line-height: 1.25; }
.outcome span { color: var(--foreground); font-size: 0.9em; }
ul { display: flex; flex-wrap: wrap; gap: 0.3rem; margin: 0; padding: 0; list-style: none; }
li { margin: 0; }
li button { border-color: var(--good); background: var(--good); color: var(--floor); font-weight: 600; }
.companion button { gap: 0.3rem; border: 2px solid var(--companion); border-radius: 1rem; background: var(--companion-tint); color: var(--companion); }
.kept button { gap: 0.3rem; }
:is(.companion, .kept) small { color: inherit; font-weight: 400; }
.party { display: flex; flex-wrap: wrap; align-items: baseline; gap: 0.2rem 0.6rem; }
h3 { min-width: 4rem; margin: 0; font: 600 1rem var(--font-sans); overflow-wrap: anywhere; }
.reserve { outline: none; }
#lapsed { display: grid; gap: 0.4rem; }
