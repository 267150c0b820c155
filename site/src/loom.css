.loom {
  position: relative;
  flex: 1;
  min-height: 130px;
  overflow-x: clip;
  pointer-events: none;  /* The shelf's markers are under its top edge. */
}

svg { position: absolute; width: 100%; height: 100%; overflow: visible }
g, .source { --tint: oklch(0.8 0.13 var(--hue)) }
line, path { fill: none; stroke-linecap: round; vector-effect: non-scaling-stroke }

.staff { stroke: #aab4ff14 }
.called { stroke: var(--player); stroke-width: 8 }
.matched { stroke: var(--tint); stroke-width: 20; opacity: 0.4 }
.borrowed { stroke: var(--tint); stroke-width: 8; transition: stroke-width 0.4s }
.thread { stroke: var(--tint); stroke-width: 1.2; opacity: 0.5; transition: opacity 0.9s, stroke-width 0.9s }
.sounding .borrowed { stroke-width: 13; transition: none }
.sounding .thread { stroke-width: 3; opacity: 1; transition: none }

.label {
  position: absolute;
  bottom: 0;
  margin-left: -9px;
  border-radius: 9px;
  font-size: 11.5px;
  font-weight: 700;
  line-height: 18px;
  text-align: center;
}

.you { color: var(--player) }
.source { background: var(--tint); color: var(--night) }

@media (max-width: 700px) {
  .called, .borrowed { stroke-width: 6 }
  .matched { stroke-width: 15 }
}

@media (max-height: 500px) {
  .loom { min-height: max(100dvh - 304px, 56px) }
  .called, .borrowed { stroke-width: 4 }
  .matched { stroke-width: 10 }
  .label { bottom: -8px; scale: 0.8 }
}
