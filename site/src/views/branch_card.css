.branch {
  display: grid;
  grid-template-columns: minmax(0, 1fr);
  gap: 0.75rem;
  padding: 0.9rem 1rem 1rem;
  border: 1px solid var(--border);
  border-radius: 12px;
  background: var(--sheet);
}

h2, p { margin: 0 }
h2 :global(.name) { font-size: 1.05rem }

.records {
  margin: 0;
  padding: 0;
  list-style: none;
}

.records:empty { display: none }

.records li {
  display: flex;
  flex-wrap: wrap;
  align-items: center;
  gap: 0.25rem 0.5rem;
  margin: 0;
  padding: 0.4rem 0;
  border-top: 1px solid var(--border);
}

.content {
  display: grid;
  flex: 1 1 13rem;
  min-width: 0;
  overflow-wrap: anywhere;
}

.content small { color: var(--muted-foreground); font-size: 0.75rem }
.value { font: 0.82rem/1.45 var(--mono) }
.silent .value { color: var(--loss); text-decoration: line-through }

.related {
  display: flex;
  flex-wrap: wrap;
  align-items: baseline;
  gap: 0.3rem;
}

.related h3 { flex-basis: 100% }

.records :global(.actions) { margin-inline-start: auto }
