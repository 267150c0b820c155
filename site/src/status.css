.narration {
  position: relative;
  z-index: 2;
  display: flex;
  align-items: center;
  justify-content: center;
  gap: 12px;
  height: 44px;
  padding-inline: 14px;
}

.caption {
  color: #d9dcf2;
  font-family: var(--font-heading);
  font-size: 1.12rem;
  font-style: italic;
  line-height: 1.2;
  text-align: center;
  text-wrap: balance;
}

@media (max-width: 700px) {
  .narration { height: 62px }
  .caption { font-size: 1rem }
}
