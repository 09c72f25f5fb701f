@import "stet/look";

@palette { color: #ffb21e; gray: cool }

:root {
  --font-size: 14px;
  --spacing: 3.5px;
  --amber: #ffb21e;
  --night: #0a0e15;
  --panel: #141a24;
  --well: #0d121a;
  --rule: #273142;
}

@media screen {
  html, body, main { background: var(--night); }
}

main { max-width: 110rem; margin-inline: auto; padding: 0 0.75rem 0.75rem; }

.top-bar {
  display: flex;
  flex-wrap: wrap;
  align-items: center;
  gap: 0.25rem 1.75rem;
  padding: 0.5rem 0.25rem;
}
.top-bar h1 { display: flex; align-items: center; gap: 0.5rem; margin: 0; font-size: 1.15rem; }
.top-bar h1 svg { color: var(--amber); width: 1.5rem; height: 1.5rem; }
.top-bar .tools { display: flex; flex-wrap: wrap; gap: 0.25rem; margin-left: auto; }

.bench {
  display: grid;
  grid-template: "plan preview side" auto "tracks tracks side" 1fr / minmax(0, 5fr) minmax(0, 7.5fr) 19.5rem;
  gap: 0.6rem;
  margin: 0;
  padding: 0;
}

.panel {
  display: flex;
  flex-direction: column;
  min-width: 0;
  margin: 0;
  background: var(--panel);
  border: 1px solid var(--rule);
  border-radius: 0.7rem;
}

.panel > header {
  display: flex;
  flex-wrap: wrap;
  align-items: center;
  gap: 0.4rem 0.6rem;
  min-height: 2.75rem;
  padding: 0.35rem 0.8rem;
}
.panel > header h2 { margin: 0; font-size: 0.9rem; }
.pane h3 { margin: 0; font-size: 0.82rem; }

.sidebar { grid-area: side; gap: 0.7rem; padding: 0.7rem; }
.pane { display: grid; gap: 0.65rem; margin: 0; padding: 0; }
.pane p { margin: 0; }
.alert { overflow-wrap: anywhere; }
.fields {
  display: grid;
  grid-template-columns: repeat(3, minmax(0, 1fr));
  align-items: end;
  gap: 0.5rem;
}
.fields label { gap: 0.15rem; font-size: 0.75rem; }
.fields :is(input, select) { width: 100%; min-width: 0; }
.fields.two { grid-template-columns: repeat(2, minmax(0, 1fr)); }
.fields h3 { margin-top: 0.5rem; }
.fields .double { grid-column: span 2; }

#side-view {
  width: 100%;
  max-width: 26rem;
  margin-inline: auto;
  border-radius: 0.4rem;
  background: var(--well);
  cursor: move;
  touch-action: none;
  user-select: none;
}

/* A lane is a row of the tracks: a name, a strip that's one loop long, and buttons. */
.lane {
  display: grid;
  grid-template: "name strip buttons" / 15.5rem minmax(0, 1fr) 3rem;
  column-gap: 0.5rem;
}
.lane-name {
  grid-area: name;
  display: flex;
  align-items: center;
  gap: 0.4rem;
  min-width: 0;
  white-space: nowrap;
}
.lane-name small { margin-left: auto; color: var(--muted-foreground); font-size: 0.72rem; }
.lane-strip { grid-area: strip; position: relative; min-height: 1.4rem; }

/* Anything that has a verdict as its class takes that verdict's color. */
.fine { --verdict: #3ecfae; }
.long { --verdict: #c49bff; }
.blind, .over { --verdict: #ff6b72; }
.verdict::before {
  content: "";
  display: inline-block;
  width: 0.7em;
  height: 0.7em;
  margin-right: 0.4em;
  border-radius: 2px;
  background: var(--verdict);
}

@media (max-width: 70rem) {
  .bench {
    grid-template: "plan preview" "tracks tracks" "side side" / minmax(0, 5fr) minmax(0, 7fr);
  }
}

@media (max-width: 44rem) {
  .lane { grid-template: "name buttons" "strip strip" / minmax(0, 1fr) auto; }
  .lane-strip { min-height: 2rem; }
  main { padding-inline: 0.4rem; }
  .bench { grid-template: "preview" "plan" "tracks" "side" / minmax(0, 1fr); }
}

/* Only the sheet of settings goes on paper. */
@media print {
  .bench, .top-bar > :not(.tools), .tools > :not(dialog), dialog:not(.settings-sheet) {
    display: none;
  }
  main { min-height: 0 !important; }
  :focus-visible { outline: none; }
}
