.dial { width: 100%; text-anchor: middle; dominant-baseline: central; }
.face { fill: #fffaf0; }
.pin { fill: #fff; opacity: 0.55; }
.pin.quiet { opacity: 0.16; }
.pin.set { fill: var(--sun); opacity: 1; }
.pin.slow { fill: url(#slow-pin); }
.ground { fill: var(--slow); }
.stripe { fill: var(--stripe); }
.legend { justify-content: center; margin-top: 0.6rem; line-height: 1.4; color: inherit; }
.tick { stroke: #8b8272; }
.hour, .caption { fill: #675f52; font-size: 9.5px; }
.total { fill: #10384f; font: 600 18px var(--font-heading); }

@media print {
  .face { stroke: #888; }
  .pin, .pin.set { fill: black; }
  .pin.slow { fill: url(#slow-pin); stroke: black; stroke-width: 0.4; }
  .dial, .legend { --sun: black; --slow: white; --stripe: black; }
  .legend li::before { outline: 1px solid black; }
}
