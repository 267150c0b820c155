.shelf {
  display: flex;
  justify-content: center;
  height: var(--card-height);
  outline: none;
}

p {
  align-content: center;
  margin-inline: 8px;
  padding-inline: 28px;
  border: 1px dashed #353a5c;
  border-radius: 12px;
  color: var(--quiet);
  text-align: center;
}
