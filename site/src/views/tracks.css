.tracks { grid-area: tracks; }
.play { min-width: 5rem; }
.hint { margin-left: auto; }
.lanes { position: relative; display: grid; gap: 2px; margin: 0 0.8rem 0.8rem; }

.ruler { font-size: 0.75rem; }
.ruler .lane-strip { min-height: 1.25rem; }
.ruler .lane-strip span {
  position: absolute;
  bottom: 0;
  padding-left: 3px;
  border-left: 1px solid #556379;
  color: var(--muted-foreground);
}
.ruler .lane-strip:has(:focus-visible) { outline: 2px solid var(--ring); }

/* The slider is there to be dragged and stepped, and the playhead stands in for its thumb. */
.ruler input {
  position: absolute;
  inset: 0;
  width: 100%;
  height: 100%;
  min-height: 0;
  margin: 0;
  opacity: 0;
  appearance: none;
  cursor: ew-resize;
}
.ruler input::-webkit-slider-thumb { appearance: none; width: 1px; height: 1rem; border: 0; }
.ruler input::-moz-range-thumb { width: 1px; border: 0; }

.total { margin-top: 0.3rem; }
#current .lane-strip { min-height: 2.75rem; }

.overlay { position: absolute; inset: 0; pointer-events: none; }
.playhead {
  position: absolute;
  inset-block: 0;
  background: rgb(255 255 255 / 0.14);
  border-top: 3px solid white;
}

@media (max-width: 44rem) {
  .overlay { grid-template-rows: 1.1rem 1fr; }
}
