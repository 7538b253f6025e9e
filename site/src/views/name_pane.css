.name-pane {
  display: grid;
  grid-template-columns: minmax(0, 1fr);
  align-content: start;
  gap: 1rem;
  height: 100%;
  padding: 0.75rem 1.25rem 2rem;
  overflow: auto;
  background: var(--paper);
}
