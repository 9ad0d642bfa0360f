.editor { display: flex; flex-direction: column; height: 100% }

header {
  display: flex;
  align-items: center;
  gap: 0.5rem;
  padding: 0.6rem 1rem;
  background: var(--kind-tint);
  color: var(--kind-ink);
}

h2 { flex: 1; margin: 0; outline: none; color: inherit; font-size: 1.1rem; overflow-wrap: anywhere }

.fields {
  display: grid;
  flex: 1;
  align-content: start;
  gap: 0.55rem;
  padding: 0.75rem 1rem;
  overflow-y: auto;
}

p { margin: 0 }
.hint { align-self: end; font-size: 0.78rem; line-height: 1.3 }
textarea { min-height: 2.4rem }

.problem {
  display: flex;
  gap: 0.5rem;
  padding: 0.6rem;
  border-radius: 6px;
  background: var(--destructive-soft);
  overflow-wrap: anywhere;
}

/* A phone has no room to pin the heading and the buttons. */
@media (max-width: 760px), (max-height: 560px) {
  .editor { height: auto }
}
