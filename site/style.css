@import "stet/look";

/* The colors are a farmhouse's: whitewash, terracotta and the blue of the pool's tiles. */
@palette { color: #0e6a8e; gray: warm }

:root {
  --font-heading: "Iowan Old Style", "Palatino Linotype", Palatino, Georgia, serif;
  --wall: light-dark(#f7f1e6, #161513);
  --sun: #ffc857;
  --good: light-dark(#2f7040, #7fcb92);
  --clean: light-dark(#0f7f78, #58cfc4);
  --dirty: light-dark(#b3501f, #f0966a);
  --pump: light-dark(#14507a, #86bff0);
}

html, body { background: var(--wall); }

.page { max-width: 86rem; margin: auto; padding: 1.5rem clamp(0.75rem, 2.5vw, 2rem) 3rem; }

.masthead { display: flex; flex-wrap: wrap; gap: 0.75rem 1rem; align-items: center; margin-bottom: 1.5rem; }
.masthead hgroup { flex: 1 1 15rem; }
.masthead h1 { margin: 0; font-size: 1.75rem; }
.masthead p { margin: 0; color: var(--muted-foreground); }

.emblem { display: grid; place-items: center; width: 3rem; height: 3rem; border-radius: 50% 50% 0.4rem 0.4rem; color: #fffaf0; background: #b3501f; }
.emblem svg { width: 1.6rem; height: 1.6rem; }

main section {
  padding: 1.25rem clamp(1rem, 2vw, 1.5rem);
  border: 1px solid var(--border);
  border-radius: 1rem;
  background: var(--card);
  break-inside: avoid;
}
