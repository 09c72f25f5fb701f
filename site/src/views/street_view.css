svg { position: absolute; inset: 0; width: 100%; height: 100%; }

.ground { fill: #1e2839; }
.roadway { fill: #141a25; }
.markings { fill: #4d586b; }
.buildings { fill: #111a2d; }
.windows { fill: #41577f; }

.post { stroke: #4d586b; stroke-width: 5; }
.lamp rect { fill: #6b4a10; stroke: #17120a; stroke-width: 2; }
.lamp text {
  fill: white;
  font-size: 17px;
  font-weight: 700;
  text-anchor: middle;
  stroke: #0a0e15;
  stroke-width: 3;
  paint-order: stroke;
}
.flare { display: none; }
.lit .flare { display: inline; }
.lit rect { fill: #fff4cf; stroke: var(--amber); }
