/* A faint line for each level that the row is beneath. */
.node::before {
  content: "";
  position: absolute;
  inset: 0 auto 0 13px;
  width: calc(var(--level) * 16px - 8px);
  background: repeating-linear-gradient(90deg, var(--border) 0 1px, transparent 1px 16px);
  pointer-events: none;
}

.node {
  display: flex;
  flex: 1;
  align-items: center;
  gap: 0.4rem;
  min-width: 0;
}

/* In a row that's too tight, the value gives way first, then the name, and then the marks. */
.label {
  flex-shrink: 100000;
  min-width: calc(var(--least) * 1ch);
  font: 500 0.85rem/1.6 var(--mono);
}

.label, .value {
  overflow: hidden;
  text-overflow: ellipsis;
  white-space: nowrap;
}

.marks {
  display: flex;
  gap: 0.4rem;
  overflow: hidden;
}

.marks:empty { display: none }
.label.domain { font-weight: 700 }
.region-child .label, .region-foreign .label { color: var(--handoff) }
.node .label.wildcard { color: var(--wild); font-weight: 800 }
.silenced .label, .silenced .value { text-decoration: line-through }

.summary {
  display: flex;
  flex: 1 0 auto;
  align-items: center;
  justify-content: end;
  gap: 0.4rem;
  color: var(--muted-foreground);
  font-size: 0.75rem;
}

.value {
  flex: 1;
  contain: inline-size;
  font-family: var(--mono);
  text-align: end;
}

.more { white-space: nowrap }
