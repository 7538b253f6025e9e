.paste-preview {
  display: grid;
  grid-template-columns: minmax(0, 1fr);
  gap: 0.4rem;
  font-size: 0.85rem;
}

p, li { margin: 0 }

ul {
  margin: 0;
  padding: 0;
  max-height: 9rem;
  list-style: none;
  overflow-y: auto;
  overflow-wrap: anywhere;
}

.value { margin-inline-end: 0.4rem }
