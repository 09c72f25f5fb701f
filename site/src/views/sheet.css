.settings-sheet {
  --well: #f1f3f7;
  --rule: #d3d9e3;
  --flash: #1b2230;
  --part: white;
  --piece: #dfe5ec;
  font-size: 0.85rem;
}

@media screen {
  .settings-sheet { width: 56rem; max-width: calc(100vw - 1rem); }
}

@media print {
  button { display: none; }

  /* The browser's own Print opens the sheet, and would catch it as it began to fade in. */
  .settings-sheet { padding: 0 0.75rem; background: white; animation: none; }
}

.settings-sheet :global(td) { padding-block: 0.3rem; }
.settings-sheet :global(td:not(.wrap)) { white-space: nowrap; }
.settings-sheet :global(td.wrap) { min-width: 6rem; overflow-wrap: anywhere; }
.settings-sheet :global(.part) { stroke: #46546a; stroke-width: 4; }
.settings-sheet :global(path.piece) { stroke-width: 8; }

h2 { overflow-wrap: anywhere; }
h3 { font-size: 0.9rem; }
.settings-sheet :global(small) { display: block; color: var(--muted-foreground); }
ul { margin-block: 0; }

.overview, .sides {
  display: flex;
  flex-wrap: wrap;
  align-items: center;
  justify-content: space-between;
  gap: 0.5rem;
}
.sides { flex: 1 1 16rem; }
.facts { width: 100%; padding: 0; list-style: none; }
.settings-sheet :global(.alert) { margin-block: 0.3rem; padding-block: 0.3rem; font-weight: 600; }
