aside {
  display: grid;
  gap: 0.3rem;
  padding-top: 0.5rem;
}

h2 {
  margin: 0;
  font-size: 1.2rem;
}

p {
  margin: 0;
  color: var(--muted-foreground);
}

div {
  display: flex;
  flex-wrap: wrap;
  gap: 0.3rem;
  margin-top: 0.25rem;
}

.chip { font-family: var(--font-sans) }
