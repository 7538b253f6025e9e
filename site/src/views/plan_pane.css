.plan-pane {
  height: 100%;
  overflow: auto;
}

section { padding: 0.9rem 1rem }
section + section { border-top: 1px solid var(--border) }
section:focus { outline: none }

header {
  display: flex;
  align-items: baseline;
  justify-content: space-between;
}

h2 {
  margin: 0 0 0.5rem;
  font-size: 1rem;
}

p { margin: 0 }
.effects > :global(.figures) { margin-bottom: 0.5rem }

.steps {
  margin: 0;
  padding: 0;
  counter-reset: step;
  list-style: none;
}

.steps li {
  display: flex;
  align-items: start;
  gap: 0.6rem;
  margin: 0.35rem 0 0;
  counter-increment: step;
}

.steps li::before {
  content: counter(step) ".";
  color: var(--muted-foreground);
  font-variant-numeric: tabular-nums;
}

.steps div {
  display: grid;
  flex: 1;
  min-width: 0;
  overflow-wrap: anywhere;
}

.steps strong { font-weight: 600 }
.steps small:not(.danger) { color: var(--muted-foreground) }
.skipped strong { text-decoration: line-through }
