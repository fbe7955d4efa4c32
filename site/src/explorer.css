.throttle { display: flex; flex-wrap: wrap; gap: 0.5rem 1rem; align-items: center; margin-top: 0.5rem; }
.throttle input { flex: 1 1 12rem; width: auto; }

.readings { display: flex; flex-wrap: wrap; gap: 0.75rem 1rem; margin: 1rem 0; padding: 0.85rem 1rem; border-radius: 0.6rem; background: var(--wall); }
.readings > div { flex: 1 1 6rem; }
.readings > :last-child { flex-basis: 10rem; }
.readings dt { font-size: 0.85rem; font-weight: 400; color: var(--muted-foreground); }
.readings dd { margin: 0; font-size: 1.15rem; font-weight: 600; white-space: nowrap; color: var(--ink, inherit); }

h3 { margin: 0; font-size: 0.95rem; }
.shares { display: flex; gap: 2px; height: 0.9rem; margin: 0.45rem 0; overflow: hidden; border-radius: 0.3rem; print-color-adjust: exact; }
.shares span { background: var(--ink); }
.loss-0 { --ink: var(--dirty); }
.loss-1 { --ink: var(--pump); }
.loss-2 { --ink: #4aa8c9; }
.loss-3 { --ink: var(--sun); }
.loss-4 { --ink: #8a9a4b; }

@media print {
  .throttle { display: none; }
}
