.top-bar { display: flex; align-items: center; gap: 0.35rem; padding: 0.5rem 1rem 0.1rem }
h1 { display: flex; align-items: center; gap: 0.5rem; margin: 0 0.5rem 0 0; color: var(--primary-text); font-size: 1.15rem; white-space: nowrap }

input { flex: 1; width: 0; font-weight: 600; text-overflow: ellipsis }
input:not(:hover, :focus) { border-color: transparent; background: none; box-shadow: none }
