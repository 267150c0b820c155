.invitation {
  position: absolute;
  inset: calc(-1 * var(--card-height)) 0 0;
  display: grid;
  place-content: center;
  justify-items: center;
  gap: clamp(6px, 2dvh, 18px);
  padding: 0 20px;
  text-align: center;
  text-wrap: balance;
  pointer-events: auto;
}

.invitation h2 {
  margin: 0;
  color: var(--player);
  font-family: var(--font-heading);
  font-size: clamp(1.5rem, min(8vw, 6.5dvh), 3.2rem);
  font-weight: 400;
  line-height: 1.15;
}

.invitation p { max-width: 38rem; margin: 0; font-size: 1rem; color: var(--quiet) }
.invitation button { padding-inline: 18px; border: 1px solid #8e9be066; border-radius: 99px; background: #1b2042 }

.help h2 { outline: none }
dl { display: block }
dt { color: var(--player); font-weight: 600 }
dd { margin: 2px 0 14px }

@media (max-height: 500px) {
  .invitation p { font-size: 0.85rem }
}
