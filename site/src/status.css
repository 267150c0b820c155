.narration {
  position: relative;
  z-index: 2;
  display: flex;
  align-items: safe center;  /* A long caption runs down over the glass, and not up over the labels. */
  justify-content: center;
  width: min(100%, 780px);
  height: 50px;
  margin-inline: auto;
  padding-inline: 5rem;  /* This leaves room for Again. */
}

/* Both stay put as the caption changes. Again is beside it, and Stop hangs in the top of the mirror. */
button {
  position: absolute;
  border: 1px solid #8e9be066;
  border-radius: 99px;
  background: #131731cc;
}

.again { right: 10px }
.stop { top: calc(100% + 12px); inset-inline: 0; width: fit-content; margin-inline: auto }

.caption {
  margin: 0;
  color: #d9dcf2;
  font-family: var(--font-heading);
  font-size: 1.12rem;
  font-style: italic;
  line-height: 1.2;
  text-align: center;
  text-wrap: balance;
  pointer-events: none;  /* With very long numbers, it can reach the keys. */
}

@media (max-width: 700px) {
  .narration { height: 62px; padding-left: 10px }
  .caption { font-size: min(1rem, 4.2vw) }
}

@media (max-height: 500px) {
  .narration { width: min(100%, 960px); height: 38px }
  .caption { margin-block: 7px; font-size: 0.9rem }
  .stop { top: calc(100% + 4px) }
}
