.picture { position: relative }
.arrows { position: absolute; max-width: none }

.arrow { color: var(--input) }
.arrow.in-doubt { color: var(--warning-mark) }
.arrow.broken { color: var(--destructive); stroke-dasharray: 3 4 }
.shaft { fill: none; stroke: currentColor; stroke-width: 2 }
.head { fill: currentColor }

.node { position: absolute }

.box {
  display: flex;
  flex-direction: column;
  align-items: stretch;
  justify-content: start;
  gap: 0;
  width: 100%;
  height: 100%;
  padding: 0 10px;
  overflow: hidden;
  border: 1px solid var(--edge);
  border-radius: 7px;
  background: var(--card);
  box-shadow: 0 1px 3px #0002;
  font-size: 14px;
  line-height: 19px;
  text-align: start;
}

.in-doubt > .box { border-color: var(--warning-mark); box-shadow: 0 0 0 3px var(--doubt-halo) }
.box.flagged { border-color: var(--destructive); box-shadow: 0 0 0 3px var(--gap-halo) }
.box:hover { outline: 2px solid var(--input) }
.box[aria-current="true"] { outline: 3px solid var(--ring); outline-offset: 2px }

/* A wait is beside the top of its arrow, clear of the + to its left and of the flags below it. */
.wait {
  position: absolute;
  bottom: calc(100% + 25px);
  left: 35px;
  padding: 0 2px;
  background: var(--behind-text, none);
  font-size: 15px;
  line-height: 17px;
  white-space: nowrap;
  pointer-events: none;
}

.flags { position: absolute; right: 6px; bottom: 100%; display: flex; gap: 2px }

.flag {
  padding: 1px 7px;
  border-radius: 6px 6px 0 0;
  background: var(--destructive-fill);
  color: var(--destructive-foreground);
  font-size: 13px;
  line-height: 20px;
  white-space: nowrap;
}

/* While one gap is traced, all that it doesn't reach fades. */
.node, .arrow { transition: opacity 0.2s }
.tracing .node:not(.in-doubt, .cited), .tracing .arrow:not(.in-doubt) { opacity: 0.3 }
.tracing .flag:not(.traced) { background: var(--muted-foreground); color: var(--background) }

.add {
  position: absolute;
  top: calc(100% + 4px);
  left: 11px;
  display: grid;
  place-content: center;
  width: 22px;
  height: 22px;
  min-height: 0;
  border: 1px solid var(--input);
  border-radius: 50%;
  background: var(--card);
  color: var(--muted-foreground);
}

/* A button that would cover an arrow shows only while its box is pointed at or in use. */
.node:not(.last, :hover, :focus-within, :has([aria-current="true"])) .add { opacity: 0 }

.add:hover, .add[aria-expanded="true"] {
  background: var(--primary);
  color: var(--primary-foreground);
}
