.traces {
  display: grid;
  grid-template-columns: repeat(auto-fit, minmax(min(13.5rem, 100%), 1fr));
  align-items: start;
  gap: 0.75rem;
}

.trace {
  --rail: var(--muted-foreground);
  padding: 0.9rem 1rem 1rem;
  border: 1px solid var(--border);
  border-radius: 12px;
}

.trace.current {
  --rail: var(--primary-text);
  background: var(--sheet);
  box-shadow: 0 1px 3px rgb(0 0 0 / 7%);
}

ol {
  margin: 0.75rem 0 0;
  padding: 0;
  list-style: none;
}

.hop {
  position: relative;
  display: flex;
  gap: 0.65rem;
  margin: 0;
  padding-bottom: 1.1rem;
}

/* The rail runs from each stop down to the next. */
.hop::before {
  content: "";
  position: absolute;
  inset: 1.35rem auto 0 calc(0.675rem - 1px);
  border-left: 2px solid var(--rail);
}

/* Where a choice's branch ends, the next stop doesn't follow from this one. */
.hop.last::before { content: none }

/* A loop is drawn as a bracket from its last alias back up to its first. */
.looped { padding-right: 1.9rem }

.looped::after {
  content: "";
  position: absolute;
  inset: 0 0 0 auto;
  width: 1.4rem;
  border: 0 solid var(--loss);
  border-right-width: 2px;
}

.loop-start::after {
  top: 0.65rem;
  border-top-width: 2px;
  border-top-right-radius: 10px;
}

.looped:last-child::after {
  bottom: 2rem;
  border-bottom-width: 2px;
  border-bottom-right-radius: 10px;
}

.loop-start .body::before {
  content: "";
  position: absolute;
  top: calc(0.65rem - 4px);
  right: 1.3rem;
  border: 5px solid transparent;
  border-right: 8px solid var(--loss);
}

.body {
  display: grid;
  flex: 1;
  gap: 0.35rem;
  min-width: 0;
}

.hop-name { justify-self: start; text-align: start }
.hop-name:hover { text-decoration: underline }

.record {
  display: flex;
  flex-wrap: wrap;
  align-items: baseline;
  gap: 0.15rem 0.5rem;
  padding: 0.3rem 0.45rem;
  border-radius: 6px;
  background: color-mix(in srgb, var(--rail) 8%, transparent);
  font: 0.8rem/1.5 var(--mono);
  overflow-wrap: anywhere;
}

/* A long value wraps beside its type, and only the marks go on to another line. */
.record > .text { flex: 1 1 0; min-width: 5rem }

.record.unused {
  border: 1px dashed var(--loss);
  background: none;
}

.record del { background: none; color: var(--loss) }

.note {
  display: flex;
  gap: 0.35rem;
  margin: 0;
  font-size: 0.8rem;
  line-height: 1.4;
  overflow-wrap: anywhere;
}

.note :global(svg) { flex: none; margin-top: 0.1em }
.wild { color: var(--wild) }
.handed { color: var(--handoff) }
.lost { color: var(--loss) }

.ending {
  padding: 0.6rem 0.75rem;
  border-radius: 8px;
  background: color-mix(in srgb, var(--tone) 11%, transparent);
}

.ending strong { color: var(--tone) }

.ending p {
  margin: 0.1rem 0 0;
  font-size: 0.85rem;
  overflow-wrap: anywhere;
}

.ending .line { margin-top: 0.3rem; font-weight: 600 }
