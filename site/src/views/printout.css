.paper { margin: 0; background: #fff; color: #1d1b18; --floor: #fff; }
.kicker { margin: 0; color: var(--good); font-weight: 700; letter-spacing: 0.06em; text-transform: uppercase; }
h2 { margin: 0.1rem 0 0.6rem; font-size: 1.6rem; overflow-wrap: anywhere; }
.summary { padding: 0.5rem 0.8rem; border: 2px solid var(--good); border-radius: var(--radius); }
.summary.short { border-color: var(--bad); }
.summary.short strong { color: var(--bad); }
.summary p { margin: 0; }
.no-room, .lapsed { color: var(--bad); font-weight: 700; }
.names { font-size: 1.3rem; font-weight: 700; }
.parties { margin: 0; padding: 0; list-style: none; overflow-wrap: anywhere; }
.parties li { margin: 0; }
.unseated { color: var(--bad); }
svg { display: block; width: 100%; max-height: 128mm; margin-top: 0.5rem; }
.key { margin: 0 0 0.7rem; color: #555; font-size: 0.85rem; text-align: center; }
dl { display: grid; grid-template-columns: max-content 1fr; gap: 0.2rem 1rem; margin: 0; }
dt { color: inherit; font-size: inherit; font-weight: 700; }
dd { margin: 0; }
.assumptions { margin: 0.7rem 0 0; color: #555; font-size: 0.85rem; }

#close-ups { margin-top: 0.8rem; }
#close-ups > p { margin: 0; break-after: avoid; }

#signs { display: grid; grid-template-columns: 1fr 1fr; list-style: none; break-before: page; }
#signs li { display: grid; place-content: center; height: 58mm; margin: 0; border: 1px dashed #999; text-align: center; break-inside: avoid; }
#signs strong { font: 700 clamp(1.4rem, 6vw, 2.8rem) / 1.1 var(--font-heading); }
#signs em { margin: 0.4rem 0.6rem 0; font: 700 1.25rem / 1.15 var(--font-heading); overflow-wrap: anywhere; }
#signs b { margin-top: 0.8rem; color: var(--good); font-size: 1.4rem; }

@media screen {
  .preview { width: min(52rem, 100vw - 1rem); max-width: none; background: var(--desk); }
  .paper { margin-top: 0.8rem; padding: clamp(0.8rem, 4vw, 2.2rem); box-shadow: 0 1px 5px #0003; }
}

@media print {
  .controls { display: none; }
  #signs, #close-ups { padding: 0; }

  /* The drawing gives up some of its height, to keep the words on the same sheet. */
  #sheet { display: flex; flex-direction: column; min-height: calc(100vh - 15mm); }
  #sheet > svg { flex: 1 0; min-height: 0; }
}
