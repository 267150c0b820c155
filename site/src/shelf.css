.shelf {
  position: relative;
  display: flex;
  justify-content: center;
  height: var(--card-height);
  outline: none;
}

/* The cards' frames make way, so that a marker doesn't look like part of the one above it. */
.marked { --frame-lift: 3px }

/* The markers hang over the top of the loom, so they move nothing. `thread` in ribbon.stet takes the
   threads past them. */
.markers { position: absolute; inset: 100% 0 auto; display: flex }

.marker {
  flex: none;
  min-width: 0;
  height: 18px;
  min-height: 0;
  padding: 0;
  border: 0;
  border-inline: var(--margin) solid transparent;
  border-radius: calc(5px + var(--margin)) / 6px;
  background: oklch(0.8 0.13 var(--hue)) padding-box;
  color: var(--night);
  font-size: 11px;
  font-weight: 700;
  line-height: 1;
  text-align: center;
  justify-content: center;
}

.marker:hover { background-color: oklch(0.9 0.1 var(--hue)) }

/* A marker's own threads are drawn over it, but not over its number. */
.marker span { position: relative; z-index: 1 }

@media (max-height: 500px) {
  .marker { height: 15px }
}

p {
  align-content: center;
  margin-inline: 8px;
  padding-inline: 28px;
  border: 1px dashed #353a5c;
  border-radius: 12px;
  color: var(--quiet);
  text-align: center;
}
