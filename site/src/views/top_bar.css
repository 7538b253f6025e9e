.top {
  display: flex;
  flex-wrap: wrap;
  align-items: center;
  gap: 0.25rem 2rem;
  padding: 0.5rem 1rem;
  border-bottom: 1px solid var(--border);
}

.top h1 {
  display: flex;
  align-items: center;
  gap: 0.5rem;
  margin: 0;
  font-size: 1.05rem;
}

.tools {
  display: flex;
  gap: 0.25rem;
  margin-inline-start: auto;
}

.top h1 :global(svg) { color: var(--primary-text) }

.top :global([role="tablist"]) {
  align-self: stretch;
  margin: -0.5rem 0 calc(-0.5rem - 1px);
  border: 0;
  box-shadow: none;
}

@media (max-width: 959px) {
  .top { gap: 0.25rem 0.5rem; padding-inline: 0.75rem }
  .top h1 { flex: 1 1 0; font-size: 0.9rem; line-height: 1.15 }
  .top h1 :global(svg) { display: none }
  .top :global([role="tablist"]) { order: 1; width: 100%; margin-top: 0 }
  .tools { gap: 0 }
}
