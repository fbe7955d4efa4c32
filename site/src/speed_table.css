.speeds :global(tr) { --row-background: var(--card); }
.link { white-space: nowrap; }
.speeds :global(tr:has(.best)) { --row-background: color-mix(in srgb, var(--sun) 28%, var(--card)); font-weight: 600; }

.cost { display: inline-flex; gap: 0.5rem; align-items: center; }
.amount { min-width: 3.2rem; }
.track { width: clamp(2rem, 8vw, 7rem); }
.track span { display: block; height: 0.6rem; border-radius: 0.2rem; background: var(--spare); print-color-adjust: exact; }
.best .track span { background: var(--good); }

@media screen {
  .speeds { max-height: 27rem; }
}

/* A phone has room for the speed, the flow that counts and the cost. */
@media (max-width: 40rem) {
  .speeds :global(tr > :is(:nth-child(2), :nth-child(4), :nth-child(5))) { display: none; }
}
