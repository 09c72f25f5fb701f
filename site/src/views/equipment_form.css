.pieces { display: grid; gap: 0.25rem; font-size: 0.8rem; }
.pieces button {
  display: flex;
  justify-content: space-between;
  gap: 0.5rem;
  padding: 0.3rem 0.7rem;
  border-left: 3px solid transparent;
  border-radius: 0.4rem;
  background: var(--well);
}
.pieces button:hover { background: #202a3a; }
.pieces button[aria-pressed="true"] { border-color: white; background: #27344a; }
.pieces b { min-width: 0; overflow-wrap: anywhere; }
.pieces small { flex: none; }
.whole-row { grid-column: 1 / -1; }
