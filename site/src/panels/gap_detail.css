.detail {
  position: relative;
  display: grid;
  gap: 0.6rem;
  padding: 0.75rem;
  border-radius: 6px;
  background: var(--card);
  font-size: 0.85rem;
}

p { margin: 0 }

.bars {
  display: grid;
  grid-template-columns: auto 1fr auto;
  align-items: center;
  gap: 0.25rem 0.6rem;
}

.bar { display: flex; height: 0.8rem }
.shared { background: var(--chart-1) }
.extra { background: var(--destructive-fill) }
