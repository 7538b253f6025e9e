.lookup {
  display: grid;
  grid-template-columns: minmax(0, 1fr) auto auto;
  gap: 0.4rem;
  max-width: none;
}

.lookup > * { margin: 0 }
