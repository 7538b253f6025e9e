.lookup {
  display: grid;
  grid-template-columns: minmax(0, 1fr) auto auto auto;
  gap: 0.4rem;
  max-width: none;
}

.lookup > * { margin: 0 }

.save[aria-pressed="true"] { color: var(--primary-text) }
.save[aria-pressed="true"] :global(svg) { fill: currentColor }

@media (max-width: 520px) {
  .lookup { grid-template-columns: minmax(0, 1fr) auto auto }
  .lookup > :global(:first-child) { grid-column: 1 / -1 }
}
