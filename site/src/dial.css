.dial { width: 100%; text-anchor: middle; dominant-baseline: central; }
.face { fill: #fffaf0; }
.pin { fill: #fff; opacity: 0.55; }
.pin.quiet { opacity: 0.16; }
.pin.set { fill: var(--sun); opacity: 1; }
.tick { stroke: #8b8272; }
.hour, .caption { fill: #675f52; font-size: 9.5px; }
.total { fill: #10384f; font: 600 18px var(--font-heading); }

@media print {
  .face { stroke: #888; }
  .pin, .pin.set { fill: black; }
}
