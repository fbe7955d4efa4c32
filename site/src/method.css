.method { display: grid; grid-template-columns: repeat(auto-fit, minmax(13rem, 1fr)); gap: 1rem 1.5rem; padding: 0.5rem; }
h2 { margin: 0; font: 600 1.1rem var(--font-heading); }
p { margin: 0.25rem 0 0; font-size: 0.85rem; color: var(--muted-foreground); }
