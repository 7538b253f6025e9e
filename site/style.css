@import "stet/look";

@palette { color: #0f6b63; gray: warm }

/* Three colors have a meaning throughout: violet is a handoff, amber a wildcard and red a loss. */
:root {
  --font-size: 14px;
  --mono: ui-monospace, "SF Mono", "Cascadia Mono", Menlo, Consolas, "DejaVu Sans Mono", monospace;
  --paper: light-dark(#f7f5f0, #171614);
  --sheet: light-dark(#fff, #1f1e1b);
  --chosen: color-mix(in srgb, var(--primary-text) 11%, transparent);
  --handoff: light-dark(#6437c0, #bda4ff);
  --wild: light-dark(#8f5400, #f0b95a);
  --loss: light-dark(#b3261e, #ff9a8f);
  --good: light-dark(#0f6b45, #6fd6a4);
}

.app {
  display: flex;
  flex-direction: column;
  height: 100dvh;
  background: var(--sheet);
}

.app > main {
  flex: 1;
  min-height: 0;
}

/* An element with a tone gives its color to what's inside it. */
.tone-danger { --tone: var(--loss) }
.tone-warning { --tone: var(--wild) }
.tone-success { --tone: var(--good) }
.tone-handoff { --tone: var(--handoff) }
.tone-quiet { --tone: var(--muted-foreground) }

.tag {
  display: inline-block;
  flex: none;
  padding: 0 0.5em;
  border-radius: 1em;
  background: color-mix(in srgb, var(--tone) 12%, transparent);
  color: var(--tone);
  font: 600 0.72rem/1.6 var(--font-sans);
  white-space: nowrap;
}

.tag.choice { flex: 0 1 auto; white-space: normal }

.kind {
  flex: none;
  min-width: 3.1rem;
  padding: 0 0.2em;
  border: 1px solid color-mix(in srgb, currentColor 25%, transparent);
  border-radius: 4px;
  color: var(--muted-foreground);
  font: 600 0.68rem/1.6 var(--mono);
  text-align: center;
}

.kind-cname, .kind-alias, .kind-a_alias, .kind-aaaa_alias, .kind-flattened { color: var(--primary-text) }
.kind-ns { color: var(--handoff) }

.mono { font-family: var(--mono) }

.name {
  font: 600 0.85rem/1.55 var(--mono);
  overflow-wrap: anywhere;
}

.name .shared {
  color: var(--muted-foreground);
  font-weight: 400;
}

.eyebrow {
  margin: 0;
  color: var(--muted-foreground);
  font: 600 0.72rem/1.5 var(--font-sans);
  letter-spacing: 0.06em;
  text-transform: uppercase;
}

/* A hop's number, which is the same in the trace and in the outline. */
.stop {
  display: grid;
  flex: none;
  place-content: center;
  min-width: 1.35rem;
  height: 1.35rem;
  border-radius: 1rem;
  background: var(--rail, var(--primary-text));
  color: var(--sheet);
  font: 700 0.72rem/1 var(--font-sans);
}

/* A name that can be clicked to look it up. */
.chip {
  padding: 0.1rem 0.5rem;
  border: 1px solid color-mix(in srgb, var(--tone) 35%, transparent);
  border-radius: 6px;
  background: var(--sheet);
  color: var(--tone);
  font: 0.8rem/1.6 var(--mono);
  overflow-wrap: anywhere;
}

.chip:hover { background: color-mix(in srgb, var(--tone) 10%, var(--sheet)) }

/* A dialog hangs from the top, so that its fields stay still as the preview beneath them changes. */
dialog.form-dialog {
  width: min(33rem, 100vw - 1.5rem);
  max-height: 88dvh;
  margin-top: 7dvh;
}

dialog.form-dialog.broad { width: min(50rem, 100vw - 1.5rem) }
.form-dialog > form { max-width: none }
.form-dialog h2 { overflow-wrap: anywhere }
.row.actions { --gap: 0.4rem }

.app [role="tabpanel"] {
  height: 100%;
  padding: 0;
  overflow: auto;
}

.app [role="tabpanel"]:has(.screen) { background: var(--background) }

/* A tab's content that's read from top to bottom. */
.screen {
  display: grid;
  grid-template-columns: minmax(0, 1fr);
  gap: 1rem;
  max-width: 76rem;
  margin: 0 auto;
  padding: 1.5rem 1rem 3rem;
}

.screen h2, .screen p { margin: 0 }

.app > .alert { margin: 0; border-radius: 0 }

/* In a narrow window, the outline sits above the lookup, and the whole screen scrolls. */
.stacked > .outline { height: 42dvh; border-bottom: 1px solid var(--border) }
.stacked > .name-pane, .stacked > .plan-pane { height: auto }
