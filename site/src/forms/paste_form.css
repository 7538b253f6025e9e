form {
  --code-min-height: 9rem;
  --code-max-height: 15rem;
  grid-template-columns: minmax(0, 1fr);
}

p { margin: 0 }

.source {
  padding: 0;
  border: 0;
  text-align: start;
}

.settings {
  display: flex;
  flex-wrap: wrap;
  align-items: end;
  gap: 0.75rem;
}

.settings label { flex: 1 1 14rem; margin: 0 }
.mode { width: auto; margin-inline-end: auto }

.exports {
  margin: 0;
  padding: 0;
  list-style: none;
  font-size: 0.85rem;
}

.exports li { margin: 0 }
