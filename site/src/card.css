.phrase {
  --tint: oklch(0.8 0.13 var(--hue));
  container-type: inline-size;
  position: relative;
  padding-inline: 3px;
  color: var(--tint);
}

/* The frame is inset, so that the picture can be as wide as the card's whole place on the shelf. */
.phrase::before {
  content: "";
  position: absolute;
  inset: 0 3px var(--frame-lift, 0);
  border: 1px solid oklch(0.8 0.13 var(--hue) / 0.22);
  border-radius: 12px;
  background: oklch(0.6 0.12 var(--hue) / 0.09);
  transition: border-color 0.25s, box-shadow 0.25s;
}

.lending::before {
  border-color: var(--tint);
  box-shadow: 0 0 22px oklch(0.8 0.13 var(--hue) / 0.35);
}

.buttons {
  position: relative;
  display: flex;
  align-items: center;
  padding: 3px 3px 0;
}

button {
  display: flex;
  align-items: center;
  justify-content: center;
  gap: 3px;
  width: auto;
  min-width: 24px;
  height: 30px;
  min-height: 0;
  padding: 0 5px;
  border-radius: 8px;
  color: var(--quiet);
}

button:hover { background: #fff1; color: #fff }

/* A number that's too long is cut off, to leave room for the other two buttons. */
.listen {
  justify-content: safe center;
  max-width: calc(100% - 52px);
  margin-right: auto;
  overflow: hidden;
  color: var(--tint);
  font-weight: 700;
}

.favor[aria-pressed="true"] { color: var(--tint) }
.favor[aria-pressed="true"] :global(svg) { fill: currentColor }

.roll {
  position: relative;
  display: block;
  width: calc(100% + 6px);
  max-width: none;
  height: calc(var(--card-height) - 33px);
  margin-inline: -3px;
  overflow: visible;
}

line { stroke: var(--tint); stroke-linecap: round; vector-effect: non-scaling-stroke }
.dash { stroke-width: 4; opacity: 0.7 }
.dash.lent { stroke-width: 5; opacity: 1 }
.matched { stroke-width: 12; opacity: 0.3 }
.thread { stroke-width: 1.2; stroke-linecap: butt; opacity: 0.5 }

@container (max-width: 110px) {
  button { min-width: 21px; padding: 0 2px }
  .listen { max-width: calc(100% - 36px); padding: 0 }
  .listen :global(svg) { display: none }
}
