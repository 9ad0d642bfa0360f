.witness {
  border: 1px solid var(--edge);
  border-radius: 8px;
  background: var(--card);
  overflow-wrap: anywhere;
}

header {
  display: flex;
  align-items: center;
  gap: 0.6rem;
  padding: 0.7rem 1rem;
  color: var(--primary-text);
}

h3 { flex: 1; margin: 0; font: 600 1.2rem var(--font-heading) }

ol { margin: 0; padding: 0 1rem 0.2rem 2.6rem }
li { margin: 0; padding: 0.7rem 0; border-top: 1px solid var(--border) }
li > div { display: flex; flex-wrap: wrap; align-items: baseline; gap: 0.4rem 1.5rem }
li p { flex: 1 1 24rem; margin: 0; font-size: 0.95rem }
li .links { flex: 0 0 12rem }
