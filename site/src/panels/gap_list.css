header { padding: 1rem }
header h2 { font-size: 1.25rem }
h2, h3, p, ul { margin: 0 }

.limit {
  display: grid;
  grid-template-columns: auto 4.5rem minmax(0, 1fr);
  align-items: center;
  gap: 0.25rem 0.5rem;
  margin-block: 0.5rem;
}

.limit .danger { grid-column: 1 / -1 }

section { border-top: 1px solid var(--edge) }

.gap, .assumption {
  position: relative;
  display: grid;
  gap: 0.4rem;
  padding: 0.8rem 1rem;
  border-top: 1px solid var(--border);
  overflow-wrap: anywhere;
}

.gap:hover { background: var(--muted) }
.gap.traced { background: var(--warning-soft); box-shadow: inset 3px 0 var(--warning-mark) }
.assumption.chosen { background: var(--muted); box-shadow: inset 3px 0 var(--primary) }
.assumed { flex: 1; font-size: 0.95rem; font-weight: 600 }

h3 {
  display: flex;
  align-items: center;
  justify-content: space-between;
  gap: 0.5rem;
  font-family: inherit;
}

h3 small { font-weight: 400 }
h3 button { position: static; display: flex; align-items: center; gap: 0.5rem; font-weight: 600 }

/* The heading's button covers its whole row. */
h3 button::after { content: ""; position: absolute; inset: 0 }
.join { position: relative; justify-self: start; font-size: 0.8rem; text-align: start; white-space: normal }

ul { display: flex; flex-wrap: wrap; gap: 0.25rem; padding: 0; list-style: none; font-size: 0.8rem }

li {
  display: flex;
  align-items: center;
  gap: 0.35rem;
  padding: 0.1rem 0.5rem;
  border-radius: 5px;
  background: var(--kind-tint);
  color: var(--kind-ink);
}

ul:empty { display: none }
li.none { padding: 0; color: var(--muted-foreground) }
