.board { display: flex; flex-direction: column; height: 100% }
.stage { position: relative; flex: 1 }

/* With `hidden` in place of `clip`, the browser would scroll this to a focused box. */
#frame {
  position: absolute;
  inset: 0;
  overflow: clip;
  outline-offset: -2px;
  background: radial-gradient(var(--edge) 0.8px, transparent 1px) 0 0 / 20px 20px var(--desk);
  cursor: grab;
  touch-action: none;
  user-select: none;
}

/* One of the frame's dots would pass for a decimal point, so text on the sheet hides them. */
.sheet { position: absolute; transform-origin: 0 0; --behind-text: var(--desk) }

.legend {
  display: flex;
  align-items: center;
  gap: 1rem;
  padding: 0.45rem 1rem;
  border-top: 1px solid var(--border);
  color: var(--muted-foreground);
  font-size: 0.8rem;
  white-space: nowrap;
}

.hint { margin-left: auto; overflow: hidden; text-overflow: ellipsis }
.key { display: flex; align-items: center; gap: 0.4rem }
.key::before { content: ""; width: 0.9rem; height: 0.65rem; border: 1px solid; border-radius: 3px }
.key.gap::before { color: var(--destructive); box-shadow: 0 0 0 2px var(--gap-halo) }
.key.doubt::before { color: var(--warning-mark); box-shadow: 0 0 0 2px var(--doubt-halo) }

.welcome {
  position: absolute;
  inset: 0;
  display: grid;
  place-content: center;
  justify-items: center;
  gap: 0.8rem;
  padding: 1rem;
  background: var(--desk);
  text-align: center;
}

.welcome h2 { font: 600 1.7rem var(--font-heading) }
.welcome p { max-width: 28rem }

@media (max-width: 760px) {
  .welcome { gap: 0.5rem; font-size: 0.85rem }
  .welcome h2 { margin: 0; font-size: 1.3rem }
  .legend { gap: 0.6rem; padding-inline: 0.5rem; overflow: hidden; font-size: 0.72rem }
}
