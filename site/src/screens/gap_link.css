.gap-link, .assumption-link {
  display: inline-flex;
  align-items: center;
  gap: 0.35rem;
  width: auto;
  padding: 2px 0.6rem 2px 2px;
  border-radius: 1rem;
  background: var(--destructive-soft);
  color: var(--destructive);
  font-size: 0.8rem;
  white-space: nowrap;
}

.assumption-link { background: var(--muted); color: var(--primary-text) }
.gap-link:hover, .assumption-link:hover { text-decoration: underline }
