.lamp-number { flex: none; width: 1.1rem; color: var(--amber); font-weight: 700; text-align: center; }
.name { overflow: hidden; text-overflow: ellipsis; }
.link-tag { padding-inline: 0.3rem; border-radius: 4px; background: #2b3a52; font-size: 0.7rem; font-weight: 700; }
.lane-name .sight { flex-shrink: 4; overflow: hidden; text-overflow: ellipsis; }
.lane-name .sight.clear { color: #ffd68a; }
