.scale { margin: 0 0 0.6rem; font-size: 0.85rem; color: var(--muted-foreground); }
.bars { display: grid; grid-template: minmax(0, 1fr) / repeat(24, minmax(0, 1fr)); height: 8.5rem; print-color-adjust: exact; }
.slot { display: flex; flex-direction: column; justify-content: end; padding: 1.5rem 1px 0; }
.slot.quiet { background: color-mix(in srgb, var(--night) 13%, transparent); }
.price { flex: none; font-size: 0.7rem; text-align: center; color: var(--muted-foreground); }
.bar { display: flex; flex: none; min-height: 5px; overflow: hidden; border-radius: 0.25rem 0.25rem 0 0; background: var(--spare); transition: height 0.2s; }
.bar span { flex: 1; }
.bar .on { background: var(--sun); }
.bar .striped { background: var(--ink); }
.axis { display: grid; grid-template-columns: repeat(8, minmax(0, 1fr)); font-size: 0.7rem; color: var(--muted-foreground); }
.axis span { padding: 0.15rem 0.2rem 0; border-left: 1px solid var(--border); }

h3 { display: flex; flex-wrap: wrap; gap: 0 0.45rem; align-items: center; margin: 1rem 0 0.35rem; font-size: 0.95rem; }
h3 small { font-size: 0.85rem; font-weight: 400; color: var(--muted-foreground); }
.caution { display: flex; gap: 0.6rem; margin: 0.5rem 0 0; }
.caution :global(svg) { flex: none; margin-top: 0.2em; color: var(--dirty); }
.quiet-hours { --marked: var(--night); }
.habit-hours { --marked: var(--dirty); }

@media (max-width: 40rem) {
  .price { font-size: 0.55rem; }
}
