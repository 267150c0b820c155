.choice {
  display: grid;
  gap: 7px;
  justify-items: center;
  align-content: start;
  max-width: 200px;
  font-size: 0.85rem;
  text-align: center;
}

.segmented { background: #171a30 }
button { padding-inline: min(9px, 2vw); white-space: nowrap }
button[aria-pressed="true"] { background: #39427a; color: #fff }
small { min-height: 3em; color: var(--quiet); font-size: 0.78rem; line-height: 1.4; text-wrap: balance }
