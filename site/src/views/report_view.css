.figures {
  display: grid;
  grid-template-columns: repeat(3, 1fr);
  gap: 0.4rem;
  margin: 0;
}

.figures > div {
  padding: 0.5rem 0.6rem;
  border-radius: 8px;
  background: var(--paper);
  color: var(--muted-foreground);
}

.figures > .some {
  background: color-mix(in srgb, var(--loss) 9%, transparent);
  color: var(--loss);
}

.figures > .some:last-child {
  background: color-mix(in srgb, var(--wild) 11%, transparent);
  color: var(--wild);
}

dd {
  margin: 0;
  font-size: 1.5rem;
  font-weight: 700;
  line-height: 1.15;
}

dt {
  color: inherit;
  font-size: 0.75rem;
  font-weight: 500;
  line-height: 1.25;
}

.fold {
  margin: 0;
  padding: 0;
  border: 0;
}

summary {
  display: flex;
  align-items: center;
  gap: 0.5rem;
  margin: 0;
  padding: 0.35rem 0;
  font-weight: 600;
}

.title { flex: 1 }

ul {
  margin: 0 0 0.4rem;
  padding: 0;
  list-style: none;
}

li { margin: 0 }

.entry {
  display: grid;
  grid-template-columns: minmax(0, 1fr);
  gap: 0.05rem;
  width: calc(100% + 1rem);
  max-width: none;
  margin: 0 -0.5rem;
  padding: 0.35rem 0.5rem;
  border-radius: 6px;
  text-align: start;
}

.entry:hover { background: var(--paper) }
.entry[aria-current="true"] { background: var(--chosen) }

.head {
  display: flex;
  align-items: baseline;
  justify-content: space-between;
  gap: 0.5rem;
}

.detail {
  color: var(--muted-foreground);
  font-size: 0.8rem;
  line-height: 1.35;
  overflow-wrap: anywhere;
}

.now { color: var(--tone); font-weight: 600 }
