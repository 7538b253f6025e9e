form {
  display: flex;
  flex-flow: row wrap;
  align-items: start;
  gap: 0.5rem;
  max-width: none;
}

textarea {
  flex: 1 1 20rem;
  width: auto;
  min-height: 3.6rem;
  max-height: 14rem;
  font-size: 0.85rem;
}

form button { margin: 0 }
.link, .answer { font: 0.82rem/1.5 var(--mono) }
.answer { color: var(--muted-foreground); overflow-wrap: anywhere }
.answer.changed { color: var(--foreground); font-weight: 700 }

/* A choice's before and after are level, though only one column counts the others. */
:global(td):has(.choices) { vertical-align: top }
