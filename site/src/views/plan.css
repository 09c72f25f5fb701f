.plan { grid-area: plan; }
header button { margin-left: auto; }
svg {
  width: min(100%, max(100vh - 29rem, 21rem));
  margin: auto;
  touch-action: none;
  user-select: none;
}
footer {
  display: flex;
  flex-wrap: wrap;
  justify-content: center;
  gap: 0 0.75rem;
  padding: 0 0.5rem 0.6rem;
  font-size: 0.75rem;
  color: var(--muted-foreground);
}

.yard { fill: var(--well); }
.band { fill: var(--verdict); cursor: pointer; }
.band.fine { opacity: 0.6; }
.limit { fill: none; stroke: #dfe7f3; stroke-width: 2.5; stroke-dasharray: 8 12; opacity: 0.6; }
.side-name {
  fill: var(--muted-foreground);
  font-size: 34px;
  letter-spacing: 6px;
  text-anchor: middle;
  dominant-baseline: central;
}

.beam { opacity: 0.18; pointer-events: none; }
.beam.lit { opacity: 1; }

.reach { fill: white; }
.aim { fill: var(--well); stroke: white; stroke-width: 5; cursor: grab; }

.eye { fill: white; cursor: grab; }
.eye .lid { fill: none; stroke: #10151d; stroke-width: 6; stroke-linejoin: round; }
.eye .pupil { fill: #10151d; }
