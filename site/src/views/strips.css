/* Each strip fills whatever box it's put in. */
.strip { position: absolute; inset: 0; pointer-events: none; print-color-adjust: exact; }
.grid {
  background-color: var(--well);
  background-image:
    linear-gradient(to right, var(--rule) 1px, transparent 1px),
    linear-gradient(to right, transparent 50%, rgb(140 160 190 / 0.07) 50%);
}

.flash {
  position: absolute;
  inset-block: 2px;
  border-radius: 3px;
  background: var(--flash, var(--amber));
}
.dimmed .flash { background: #5c4519; box-shadow: inset 0 0 0 1px #a87a20; }

.gap {
  position: absolute;
  inset-block: 2px;
  display: grid;
  place-content: center;
  border-radius: 3px;
  background: color-mix(in srgb, var(--verdict, #8494ab) 18%, var(--well));
  border: 1px solid var(--verdict, transparent);
  color: var(--verdict, #b9c5d6);
  font-size: 0.75rem;
  font-weight: 700;
  white-space: nowrap;
}
.runs-off { border-right: 0; border-radius: 3px 0 0 3px; }
.runs-on { border-left: 0; border-radius: 0 3px 3px 0; }

.bars { display: flex; align-items: end; background: var(--well); }
.bar { flex: 1; margin-left: 1px; background: var(--verdict, #5f8fd0); }
.limit { position: absolute; inset-inline: 0; border-top: 1px dashed var(--foreground); }
