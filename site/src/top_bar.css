.top-bar { display: flex; align-items: center; gap: 0.35rem; padding: 0.5rem 1rem 0.1rem }

h1 {
  display: flex;
  align-items: center;
  gap: 0.5rem;
  margin: 0 0.5rem 0 0;
  color: var(--primary-text);
  font-size: 1.15rem;
  white-space: nowrap;
}

input { flex: 1; width: 0; font-weight: 600; text-overflow: ellipsis }
input:not(:hover, :focus) { border-color: transparent; background: none; box-shadow: none }

.alert { display: flex; flex-wrap: wrap; align-items: center; gap: 0.5rem; margin: 0.35rem 1rem }
.alert p { flex: 1 1 20rem; margin: 0 }

@media print {
  .alert { display: none }
}

@media (max-width: 760px) {
  .top-bar { gap: 0; padding-inline: 0.5rem }
  h1 { margin: 0 }
  .top-bar :global(button) { padding-inline: 0.6rem }
}

@media (max-width: 900px) {
  .words { display: none }
}
