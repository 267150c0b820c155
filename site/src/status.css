.narration {
  position: relative;
  z-index: 2;
  display: flex;
  align-items: safe center;  /* A long caption runs down over the glass, and not up over the labels. */
  justify-content: center;
  height: 50px;
  padding-inline: 14px;
}

/* It hangs in the top of the mirror, where it stays put as the caption changes. */
button {
  position: absolute;
  top: calc(100% + 12px);
  border: 1px solid #8e9be066;
  border-radius: 99px;
  background: #131731cc;
}

.caption {
  color: #d9dcf2;
  font-family: var(--font-heading);
  font-size: 1.12rem;
  font-style: italic;
  line-height: 1.2;
  text-align: center;
  text-wrap: balance;
  pointer-events: none;  /* With very long numbers, it can reach the keys. */
}

@media (max-width: 700px) {
  .narration { height: 62px }
  .caption { font-size: min(1rem, 4.2vw) }
}

@media (max-height: 500px) {
  .narration { height: 38px }
  .caption { margin-block: 7px; font-size: 0.9rem }
  button { top: calc(100% + 4px) }
}
