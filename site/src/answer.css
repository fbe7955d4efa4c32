.answer { overflow: hidden; padding: 0; }

.water {
  display: flex;
  flex-wrap: wrap;
  gap: 1rem 2rem;
  align-items: center;
  justify-content: center;
  padding: 1.5rem clamp(1.25rem, 3vw, 2.25rem);
  color: white;
  background:
    linear-gradient(#ffffff0d 1px, transparent 0) 0 0 / 28px 28px,
    linear-gradient(90deg, #ffffff0d 1px, transparent 0) 0 0 / 28px 28px,
    linear-gradient(120deg, #0b3f5e, #0e6a8e 70%, #1686a3);
}

.orders { flex: 1 1 15rem; }
.orders h2, .orders p { margin: 0; font: 400 1.15rem var(--font-sans); color: #d5eef7; }
.orders strong { display: block; margin-bottom: 0.9rem; font: 600 clamp(2.8rem, 4.6vw, 4.2rem) / 1.1 var(--font-heading); color: white; }
.orders .two { font-size: clamp(2.2rem, 3.4vw, 3rem); }
.orders .two small { font: 400 1.15rem var(--font-sans); color: #d5eef7; }
.stint { display: inline-block; }
.orders ol { display: flex; flex-wrap: wrap; gap: 0.5rem; margin: 0.6rem 0 0; padding: 0; list-style: none; }

.orders li {
  margin: 0;
  padding: 0.3rem 0.85rem;
  border-radius: 0.5rem;
  font-size: 1.25rem;
  font-weight: 600;
  font-variant-numeric: tabular-nums;
  color: #33230a;
  background: var(--sun);
}

.orders li.slow { background: var(--slow); }
.orders li small { font-size: 0.9rem; font-weight: 400; color: inherit; }

.timer { flex: 1 1 12rem; max-width: 16rem; line-height: 0; }

.bills { display: flex; flex-wrap: wrap; gap: 0; margin: 0; border-bottom: 1px solid var(--border); }
.bills > div { flex: 1 1 9rem; padding: 1.1rem 0.5rem 1.1rem 1.25rem; }
.bills > #saving { flex-basis: 13rem; padding-left: clamp(1.25rem, 3vw, 2.25rem); }
.bills dt, .bills dd { margin: 0; font-size: 0.875rem; font-weight: 400; color: var(--muted-foreground); }
.bills > :not(.unknown) dt + dd { font: 600 2rem / 1.25 var(--font-heading); color: var(--foreground); }
.bills > .gain dt + dd { color: var(--good); }
.gain { background: color-mix(in srgb, var(--good) 10%, transparent); }

.checks { display: grid; gap: 0.4rem; margin: 0; padding: 1.1rem clamp(1.25rem, 3vw, 2.25rem); list-style: none; }
.checks li { display: flex; gap: 0.6rem; margin: 0; }
.checks :global(svg) { flex: none; margin-top: 0.2em; color: var(--good); }
.caution :global(svg) { color: var(--dirty); }
.tip :global(svg) { color: var(--pump); }

@media (max-width: 40rem) {
  .bills { display: grid; grid-template-columns: 1fr 1fr; }
  .bills > #saving { grid-column: 1 / -1; }
  .bills > :not(#saving) dt + dd { font-size: min(2rem, 7vw); }
}

@media print {
  .water, .orders h2, .orders p, .orders strong, .orders .two small { color: black; background: none; }
  .orders li { border: 1px solid; }
}
