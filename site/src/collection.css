.collection { width: min(900px, 100vw - 24px); max-width: none }

.cards {
  display: grid;
  grid-template-columns: repeat(auto-fill, minmax(136px, 1fr));
  gap: 8px 2px;
  max-height: 60dvh;
  overflow-y: auto;
  outline: none;
}

footer { display: flex; justify-content: space-between }
