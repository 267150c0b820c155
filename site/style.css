@import "stet/look";

@palette { color: #9db4ff; gray: cool; buttons: ink }

:root {
  --night: #0a0b14;
  --player: #ffe3a6;
  --quiet: #9ea3bf;
  --font-heading: "Iowan Old Style", "Palatino Linotype", Palatino, Georgia, "Liberation Serif", serif;
  --card-height: clamp(76px, 12dvh, 110px);
  --keyboard-width: min(100vw - 16px, 760px, 88dvh);
  --keyboard-height: clamp(104px, 17dvh, 190px);
}

dialog, .toast, .floating-panel { background: #161a33 }

body { background: var(--night) }

main {
  display: flex;
  flex-direction: column;
  max-width: 1400px;
  min-height: 100dvh;
  margin-inline: auto;
  padding-bottom: 14px;
  outline: none;
  background: radial-gradient(50% 60% at 50% 72%, #1a1e3a, transparent), var(--night);
}

main > header {
  display: flex;
  align-items: center;
  gap: 6px;
  padding: 12px clamp(10px, 2vw, 20px);
}

h1 {
  margin: 0 auto 0 0;
  font-size: clamp(0.9rem, 5vw, 1.45rem);
  font-style: italic;
  font-weight: 400;
  letter-spacing: 0;
  white-space: nowrap;
}

/* The settings are under the instrument, or on either side of it if there's room. */
.desk {
  display: grid;
  grid-template-columns: 1fr 1fr;
  gap: 16px 4px;
  justify-items: center;
  width: var(--keyboard-width);
  margin-inline: auto;
}

.instrument { grid-column: 1 / -1 }

@media (min-width: 1000px) {
  :root { --keyboard-width: min(100vw - 440px, 860px, 88dvh) }
  .desk { grid-template-columns: 1fr auto 1fr; align-items: end; width: 100% }
  .instrument { grid-area: 1 / 2 }
}

/* In their usual corner, toasts would cover the keys. Here they clear Again too. */
.toasts { --toasts-inset: auto 1rem 62dvh auto }

/* On a phone that's held sideways, everything down to the keys has to fit without scrolling. */
@media (max-height: 500px) {
  :root { --card-height: 60px; --keyboard-width: min(100vw - 16px, 600px); --keyboard-height: 96px }
  main > header { padding-block: 3px }
  .toasts { --toasts-inset: auto 1rem 54dvh auto }
}
