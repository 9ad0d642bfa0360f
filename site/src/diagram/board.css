.board { position: relative; height: 100% }

/* With `hidden` in place of `clip`, the browser would scroll this to a focused box. */
#frame {
  position: absolute;
  inset: 0;
  overflow: clip;
  outline-offset: -2px;
  background: radial-gradient(var(--edge) 0.8px, transparent 1px) 0 0 / 20px 20px var(--desk);
  cursor: grab;
  touch-action: none;
  user-select: none;
}

.sheet { position: absolute; transform-origin: 0 0 }
