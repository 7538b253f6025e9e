.outline {
  display: flex;
  flex-direction: column;
  height: 100%;
}

.toolbar {
  display: flex;
  gap: 0.25rem;
  padding: 0.75rem;
}

.toolbar input { flex: 1; min-width: 0 }
.empty { margin: 0.75rem }

.names {
  flex: 1;
  min-height: 0;
}

.names :global([role="treeitem"]) { position: relative }

/* A delegated branch is one tinted band, which is hatched if its records are someone else's. */
.names :global([role="treeitem"]:has(.region-child, .region-foreign)) {
  --tint: color-mix(in srgb, var(--handoff) 7%, transparent);
  border-radius: 0;
  background-image: linear-gradient(var(--tint), var(--tint));
}

.names :global([role="treeitem"]:has(.region-foreign)) {
  background-image: repeating-linear-gradient(135deg, var(--tint) 0 25%, transparent 0 50%);
  background-size: 14px 14px;
}

.hint {
  margin: 0;
  padding: 0.45rem 0.75rem;
  border-top: 1px solid var(--border);
  color: var(--muted-foreground);
  font-size: 0.78rem;
}
