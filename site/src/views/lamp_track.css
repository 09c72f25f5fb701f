.lane { border-radius: 4px; }
.lane:hover { background: #1a2230; }
.lane.selected { background: #27344a; }

.lamp-number {
  flex: none;
  width: 1.2rem;
  color: var(--amber);
  font-weight: 700;
  text-align: center;
}
.name { overflow: hidden; text-overflow: ellipsis; }
.link-tag {
  display: flex;
  align-items: center;
  gap: 2px;
  color: #9dbbe6;
  font-size: 0.7rem;
  font-weight: 700;
}
.link-tag :global(svg) { width: 0.7rem; height: 0.7rem; }
.pin { flex: none; display: flex; color: var(--amber); }
.pin :global(svg) { width: 0.85rem; height: 0.85rem; }
.lane-name .sight { flex-shrink: 9; overflow: hidden; text-overflow: ellipsis; }
.lane-name .sight.clear { color: #ffd68a; }

/* A finger paints sideways, and can still scroll the page. */
.lane-strip { cursor: cell; touch-action: pan-y; user-select: none; }

.slide { grid-area: buttons; display: flex; }
.slide button {
  display: grid;
  place-content: center;
  width: 1.5rem;
  color: var(--muted-foreground);
}
.slide button:hover { color: var(--amber); }

@media (max-width: 44rem) {
  .slide button { width: 2.25rem; height: 1.9rem; }
}
