.keyboard {
  position: relative;
  width: var(--keyboard-width);
  height: var(--keyboard-height);
  margin-inline: auto;
  touch-action: none;
  user-select: none;
  -webkit-user-select: none;
  cursor: pointer;
}

.key {
  position: absolute;
  top: 0;
  display: flex;
  flex-direction: column;
  align-items: center;
  justify-content: end;
  gap: 5px;
  padding-bottom: 12px;
  border-inline: 1px solid #0a0b12;
  border-radius: 0 0 8px 8px;
  background: linear-gradient(#bdb7ab, #ece6d8 14%, #f8f3e7);
  box-shadow: inset 0 -6px 0 #cfc7b5;
  color: #6a6455;
  font-size: 0.8rem;
  font-weight: 600;
}

.key.black {
  z-index: 1;
  border: 1px solid #000;
  border-top: 0;
  border-radius: 0 0 5px 5px;
  background: linear-gradient(#0c0d14, #2a2c3a);
  box-shadow: inset 0 -7px 0 #12131b, 0 3px 5px #0007;
  color: #a6a9bd;
}

.key.down {
  padding-bottom: 9px;
  background: linear-gradient(#b99a5c, var(--player));
  box-shadow: inset 0 -2px 0 #b99a5c;
  color: #3d2f12;
}

/* A dot marks each key that the mirror could carry on from. */
.key.known::before {
  content: "";
  width: 7px;
  height: 7px;
  border-radius: 50%;
  background: #7387e6;
}

/* The letters mean nothing without a computer's keyboard. */
@media (pointer: coarse) and (max-width: 700px) {
  .key span { visibility: hidden }
}
