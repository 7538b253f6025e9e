/* A faint line for each level that the row is beneath. */
.node::before {
  content: "";
  position: absolute;
  inset: 0 auto 0 13px;
  width: calc(var(--level) * 16px - 8px);
  background: repeating-linear-gradient(90deg, var(--border) 0 1px, transparent 1px 16px);
  pointer-events: none;
}

.node {
  display: flex;
  flex: 1;
  align-items: center;
  gap: 0.4rem;
  min-width: 0;
}

.label { font: 500 0.85rem/1.6 var(--mono) }
.label.domain { font-weight: 700 }
.region-child .label, .region-foreign .label { color: var(--handoff) }
.node .label.wildcard { color: var(--wild); font-weight: 800 }
.silenced .label, .silenced .value { text-decoration: line-through }

.summary {
  display: flex;
  flex: 1;
  align-items: center;
  justify-content: end;
  gap: 0.4rem;
  min-width: 0;
  color: var(--muted-foreground);
  font-size: 0.75rem;
}

.value {
  overflow: hidden;
  font-family: var(--mono);
  text-overflow: ellipsis;
  white-space: nowrap;
}

.more { white-space: nowrap }
