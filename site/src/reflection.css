.glass {
  --light: var(--player);
  --skin: #7683c4;
  --rim: #ccd5ff;
  width: var(--keyboard-width);
  margin-inline: auto;
  overflow: hidden;
  border-bottom: 4px solid #7c2434;
  border-radius: 50% 50% 0 0 / 46% 46% 0 0;
  background:
    linear-gradient(112deg, transparent 17%, #ffffff0a 17% 24%, transparent 24% 26%, #ffffff08 26% 28%, transparent 28%),
    radial-gradient(80% 120% at 50% 100%, #2c3566, #131731);
  box-shadow: 0 0 0 1px #8e9be066, 0 0 0 5px #0d0f1d, 0 0 0 6px #8e9be033;
  transition: box-shadow 0.5s;
}

.replying {
  --light: oklch(0.8 0.13 var(--hue));
  --skin: #a4b0e8;
  --rim: oklch(0.93 0.05 var(--hue));
  box-shadow: 0 0 0 1px var(--light), 0 0 0 5px #0d0f1d, 0 0 44px 6px oklch(0.7 0.13 var(--hue) / 0.3);
}

svg { display: block; width: 100%; mask-image: linear-gradient(transparent 3%, #000 58%) }

.reflected { fill: #a9b2dc; opacity: 0.4; transition: fill 0.3s, opacity 0.3s }
.reflected.black { fill: #11142a; opacity: 1 }
.reflected.struck { fill: var(--light); opacity: 1; filter: drop-shadow(0 0 22px var(--light)); transition: none }

.hand { opacity: 0.88; transition: translate 0.11s ease-out }
.finger { transition: rotate 0.16s ease-out, scale 0.16s ease-out }
.pressing { transition-duration: 0.05s }
.rim { fill: var(--rim); stroke: var(--rim); stroke-width: 4; transition: fill 0.4s, stroke 0.4s }
.skin { fill: var(--skin); transition: fill 0.4s }
.crease { fill: none; stroke: #232a55; stroke-width: 1.5; stroke-linecap: round; opacity: 0.22 }
.nail { fill: #fff; opacity: 0.3 }
.pressing .nail { opacity: 0.9 }

@media (prefers-reduced-motion: reduce) {
  .hand, .finger { transition: none }
}

/* There's only room for the fingers. */
@media (max-height: 500px) {
  .glass { display: flex; align-items: end; height: 72px }
  svg { margin-bottom: -20px }
}
