.zones {
  display: flex;
  flex-wrap: wrap;
  align-items: start;
  gap: 1rem 1.5rem;
}

ul {
  flex: 1 1 17rem;
  margin: 0;
  padding: 0;
  list-style: none;
}

li { margin: 0 }

li button {
  display: flex;
  align-items: center;
  gap: 0.5rem;
  width: 100%;
  padding: 0.5rem 0.6rem;
  border-radius: 8px;
  text-align: start;
}

li .name { flex: 1 }
li button:hover { background: var(--paper) }
li button[aria-current="true"] { background: var(--chosen) }

article {
  display: grid;
  flex: 100 1 34rem;
  grid-template-columns: minmax(0, 1fr);
  gap: 0.75rem;
  min-width: 0;
}
