.hours { display: grid; grid-template-columns: repeat(24, minmax(0, 1fr)); user-select: none; }

.hours button {
  min-width: 0;
  height: 2.25rem;
  padding: 0;
  border: 1px solid var(--card);
  border-radius: 0.35rem;
  font-size: 0.75rem;
  text-align: center;
  justify-content: center;
  color: var(--muted-foreground);
  background: var(--muted);
  print-color-adjust: exact;
}

.hours button:hover { border-color: var(--marked); }
.hours button[aria-pressed=true] { font-weight: 600; color: var(--card); background: var(--marked); }

@media screen and (max-width: 40rem) {
  .hours { grid-template-columns: repeat(8, minmax(0, 1fr)); }
  .hours button { height: 2.5rem; font-size: 0.85rem; }
}
