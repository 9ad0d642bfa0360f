footer { display: grid; gap: 0.4rem; padding: 0.6rem 1rem; border-top: 1px solid var(--border) }
div { display: flex; gap: 0.3rem }

.additions button {
  flex: 1;
  padding-inline: 0;
  background: var(--kind-tint);
  color: var(--kind-ink);
}

.additions button:hover { filter: brightness(0.95) }
.delete { margin-left: auto; color: var(--destructive) }
