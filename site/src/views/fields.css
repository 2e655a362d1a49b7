/* A problem floats under its field, since moving the page would make the next click miss. */
label:has(.input) { position: relative; }
.problem {
  position: absolute; top: calc(100% + 2px); z-index: 1; max-width: 100%; padding: 0.1rem 0.4rem; border-radius: var(--radius);
  background: var(--bad); color: var(--floor); pointer-events: none;
}
