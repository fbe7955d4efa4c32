@import "stet/look";

/* The colors are a farmhouse's: whitewash, terracotta and the blue of the pool's tiles. */
@palette { color: #0e6a8e; gray: warm }

:root {
  --font-heading: "Iowan Old Style", "Palatino Linotype", Palatino, Georgia, serif;
  --wall: light-dark(#f7f1e6, #161513);
  --sun: #ffc857;
  --slow: #9be8dc;
  --stripe: #0b5c63;
  --good: light-dark(#2f7040, #7fcb92);
  --clean: light-dark(#0f7f78, #58cfc4);
  --dirty: light-dark(#b3501f, #f0966a);
  --night: light-dark(#3d4a8a, #a3aeec);
  --spare: light-dark(#cfc8ba, #57524a);
  --pump: light-dark(#14507a, #86bff0);
}

html, body { background: var(--wall); }

.titled h2, .notice h2, .group h3 { font-family: var(--font-heading); }

.page { max-width: 86rem; margin: auto; padding: 1.5rem clamp(0.75rem, 2.5vw, 2rem) 3rem; }

.lost { margin: 0 0 1.25rem; border: 1px solid var(--destructive); font-weight: 600; }

.masthead { display: flex; flex-wrap: wrap; gap: 0.75rem 1rem; align-items: center; margin-bottom: 1.5rem; }
.masthead hgroup { flex: 1 1 15rem; }
.masthead h1 { margin: 0; font-size: 1.75rem; }
.masthead p { margin: 0; color: var(--muted-foreground); }
.example { padding: 0.35rem 0.8rem; border-radius: 0.5rem; background: color-mix(in srgb, var(--sun) 30%, transparent); }

.emblem { display: grid; place-items: center; width: 3rem; height: 3rem; border-radius: 50% 50% 0.4rem 0.4rem; color: #fffaf0; background: #b3501f; }
.emblem svg { width: 1.6rem; height: 1.6rem; }

main section {
  padding: 1.25rem clamp(1rem, 2vw, 1.5rem);
  border: 1px solid var(--border);
  border-radius: 1rem;
  background: var(--card);
  break-inside: avoid;
}

main { display: grid; grid-template-columns: minmax(0, 1fr); gap: 1.25rem; align-items: start; }

/* On a wide screen the form stays beside the results, so that each change can be watched. */
@media screen and (min-width: 62rem) {
  main { grid-template: auto 1fr / 25rem minmax(0, 1fr); }
  main > * { grid-column: 2; }
  .sheet { grid-area: 1 / 1 / 3; position: sticky; top: 1rem; max-height: calc(100dvh - 2rem); overflow-y: auto; }
}

.details { display: grid; grid-template-columns: minmax(0, 1fr); gap: 1.25rem; }
[inert] { opacity: 0.35; filter: grayscale(1); }
.titled { display: flex; flex-wrap: wrap; gap: 0.25rem 1rem; align-items: baseline; justify-content: space-between; margin-bottom: 0.75rem; }
.titled h2 { margin: 0; font-size: 1.5rem; }

.legend { display: flex; flex-wrap: wrap; gap: 0.2rem 1rem; margin: 0; padding: 0; font-size: 0.85rem; list-style: none; color: var(--muted-foreground); }
.legend li { margin: 0; }
.legend li::before { content: ""; display: inline-block; width: 0.7rem; height: 0.7rem; margin-right: 0.35rem; border-radius: 0.2rem; background: var(--ink); print-color-adjust: exact; }
.sun { --ink: var(--sun); }
/* The slower of two speeds is striped, so that it's told apart without color too. */
.striped { --ink: repeating-linear-gradient(var(--slow) 0 3px, var(--stripe) 0 5px); }
.spare { --ink: var(--spare); }
.pump { --ink: var(--pump); }
.clean { --ink: var(--clean); }
.dirty { --ink: var(--dirty); }
.starved { --ink: color-mix(in srgb, var(--dirty) 11%, transparent); }

/* A notice is as tall as the answer that it stands in for, so that what's below it stays still. */
.notice { display: grid; align-content: center; min-height: 33.2rem; border-top: 0.4rem solid var(--dirty); }
.notice > * { width: min(100%, 36rem); justify-self: center; }
.notice h2 { display: grid; gap: 1rem; margin: 0.5rem 0; font-size: 1.9rem; }
.notice h2 svg { width: 3.5rem; height: 3.5rem; color: var(--dirty); stroke-width: 1.5; }
.notice p, .notice ul { margin: 0.5rem 0; font-size: 1rem; }
.notice .link { height: auto; font-size: inherit; text-align: start; white-space: normal; }

/* The form. */
main .sheet { padding-top: 0.5rem; }
.sheet [role=tab] { flex: 1; }
.nudge { position: sticky; bottom: 0; pointer-events: none; }
.nudge p { margin: 0.75rem 0 0; padding: 0.5rem 0.75rem; border-radius: 0.5rem; color: var(--card); background: var(--destructive); }
.sheet input { scroll-margin-bottom: 4rem; }
.flag { width: 0.5rem; height: 0.5rem; border-radius: 50%; background: var(--destructive); }
.group { display: grid; gap: 0.75rem; margin-top: 1rem; }
.group + .group { padding-top: 1rem; border-top: 1px solid var(--border); }
.group h3 { margin: 0; font-size: 1.3rem; }
.group p { margin: 0; font-size: 0.85rem; }
.group h3 + p { margin-top: -0.6rem; }
.group .segmented { display: flex; width: 100%; }
.group .segmented button { flex: auto; padding-inline: 0.4rem; }
.group input:not([type=checkbox]), .group select { width: 100%; min-width: 0; }
.input { min-width: 0; white-space: nowrap; }
.input.wrong { border-color: var(--destructive); }
.add { justify-self: start; color: var(--primary-text); }
.pair { display: grid; grid-template-columns: repeat(2, minmax(0, 1fr)); gap: 0.75rem; align-items: start; }
.trio { display: grid; grid-template-columns: repeat(3, minmax(0, 1fr)); gap: 0.5rem; align-items: end; }
.trio label { font-size: 0.8rem; }
.hourly { display: grid; grid-template-columns: repeat(4, minmax(0, 1fr)); gap: 0.5rem; }
.hourly label { gap: 0.1rem; font-size: 0.8rem; }
.pasted { min-height: 8rem; max-height: 45dvh; }
.refusal { overflow-wrap: anywhere; }
.points { display: grid; grid-template-columns: auto repeat(2, minmax(0, 1fr)) auto; gap: 0.4rem 0.5rem; align-items: center; }
.item { display: grid; gap: 0.6rem; padding: 0.75rem; border-radius: 0.6rem; background: var(--wall); }
.item header { display: flex; gap: 0.5rem; }
.item header input { font-weight: 600; }

@media (max-width: 40rem) {
  .masthead .row { flex: 1 1 100%; flex-wrap: nowrap; justify-content: space-between; }
}

/* A printout is for the wall of the pump house, so it has the results and not the form. */
@media print {
  html, body { background: white; }
  .sheet, .masthead .row, #speeds { display: none; }
}
