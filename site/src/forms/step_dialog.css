.preview {
  display: grid;
  align-content: start;
  gap: 0.5rem;
  min-height: 4rem;
  padding-top: 0.9rem;
  border-top: 1px solid var(--border);
}

p { margin: 0 }

ul {
  margin: 0;
  padding: 0;
  font-size: 0.82rem;
  list-style: none;
}

li {
  display: grid;
  grid-template-columns: minmax(0, 1fr) auto;
  align-items: center;
  gap: 0.1rem 0.5rem;
  margin: 0.15rem 0;
  overflow-wrap: anywhere;
}

li small { grid-column: 1 / -1 }
