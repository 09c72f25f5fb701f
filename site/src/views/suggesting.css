.suggestion { width: 38rem; max-width: calc(100vw - 1rem); }
.pins { overflow-wrap: anywhere; }
.comparison {
  display: grid;
  grid-template-columns: repeat(auto-fit, minmax(14rem, 1fr));
  gap: 1.25rem;
}
.outcome :is(h3, p) {
  display: flex;
  align-items: baseline;
  justify-content: space-between;
  margin: 0;
}
.outcome h3 b { font-size: 1.3rem; }
.outcome p { color: var(--muted-foreground); font-size: 0.82rem; }
.outcome p b { color: var(--foreground); }
.chart { position: relative; height: 5rem; margin-block: 0.4rem; }
