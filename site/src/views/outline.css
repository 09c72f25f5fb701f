/* A printout sets --part, to save ink. */
.part { fill: var(--part, #2a3444); stroke: #8494ab; stroke-width: 2.5; stroke-linejoin: round; }
.paint { fill: var(--part, #46546a); }
.glass { fill: var(--part, #55677f); }
.ribbed { fill: var(--part, #364357); }
.tire { fill: var(--part, #10151d); }
.blade, .brush { fill: var(--part, #5b5140); }
.piece { fill: var(--piece, #3c6353); }
/* From above a piece may be in several scraps, and the fill covers the lines between them. */
path.piece { paint-order: stroke; stroke-width: 5; }
.picked { fill: #ffffff30; stroke: white; stroke-width: 8; stroke-linejoin: round; }

.marker { cursor: grab; }
.marker circle { fill: #3a2a0c; stroke: var(--amber); stroke-width: 3; }
.marker text { fill: #ffdf9e; font-weight: 700; text-anchor: middle; dominant-baseline: central; }
.marker.lit circle { fill: var(--amber); }
.marker.lit text { fill: #241600; }
.marker.selected circle { stroke: white; stroke-width: 7; }

.leader path { stroke: var(--foreground); }
.leader circle { fill: var(--foreground); stroke: var(--well); stroke-width: 3; }
