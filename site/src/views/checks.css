.summary { display: grid; grid-template-columns: repeat(3, 1fr); gap: 0.4rem; margin: 0; }
.summary > div {
  padding: 0.5rem;
  border-top: 3px solid var(--verdict);
  border-radius: 0.4rem;
  background: var(--well);
}
.summary dt { color: var(--foreground); font-size: 0.75rem; line-height: 1.3; }
.summary small { display: block; color: var(--muted-foreground); font-size: inherit; }
.summary dd {
  margin: 0.25rem 0 0;
  color: var(--verdict);
  font-size: 1.15rem;
  font-weight: 700;
  white-space: nowrap;
}

.intro, .scope { margin: 0; font-size: 0.8rem; }
.findings { display: grid; gap: 0.35rem; }
.passed { display: flex; align-items: center; gap: 0.4rem; margin: 0; color: var(--verdict); }
.finding {
  display: flex;
  align-items: center;
  justify-content: space-between;
  padding: 0.4rem 0.7rem;
  border-left: 3px solid var(--verdict);
  border-radius: 0.4rem;
  background: var(--well);
}
.finding:hover { background: #202a3a; }
.finding b { display: block; font-weight: 600; }
.piece-warning { display: block; }
.finding b::first-letter, .piece-warning::first-letter { text-transform: uppercase; }
.finding small { color: var(--verdict); }
