@import "stet/look";

@palette { color: #27496d; gray: warm }

:root {
  --font-heading: "Iowan Old Style", "Palatino Linotype", Charter, Georgia, serif;
  --desk: light-dark(#f5f1e8, #171614);
  --edge: light-dark(#cfc8b8, #4a463f);
  --doubt-halo: color-mix(in srgb, var(--warning-mark) 32%, transparent);
  --gap-halo: color-mix(in srgb, var(--destructive) 22%, transparent);
}

/* Red and amber are kept for gaps and what's downstream of them. */
.kind-seizure { --kind-tint: light-dark(#27496d, #35608e); --kind-ink: #fff }

.kind-portion {
  --kind-tint: light-dark(#d5e4f4, #24384e);
  --kind-ink: light-dark(#1d3d60, #c5dcf5);
}

.kind-transfer {
  --kind-tint: light-dark(#edeae2, #33312c);
  --kind-ink: light-dark(#48443b, #dbd6ca);
}

.kind-sampling {
  --kind-tint: light-dark(#d8eeea, #1e3b37);
  --kind-ink: light-dark(#14544b, #b0e3da);
}

.kind-lab_test {
  --kind-tint: light-dark(#e8e0f6, #382d50);
  --kind-ink: light-dark(#4b3282, #d8c9f6);
}

.app { display: flex; flex-direction: column; height: 100dvh }
.app > main { display: flex; flex: 1; flex-direction: column; min-height: 0 }

.details { height: 100%; overflow-y: auto; background: var(--card) }

.gap-number, .assumption-letter {
  display: inline-grid;
  flex: none;
  place-items: center;
  min-width: 1.35rem;
  height: 1.35rem;
  padding: 0 0.3rem;
  border-radius: 1rem;
  background: var(--destructive-fill);
  color: var(--destructive-foreground);
  font: 700 0.75rem var(--font-sans);
}

/* An assumption isn't a gap, so it isn't red. */
.assumption-letter { background: var(--primary); color: var(--primary-foreground) }

/* A result that a gap doesn't clear has a dashed outline, which nothing downstream has. */
.not-cleared {
  display: grid;
  gap: 0.25rem;
  padding: 0.4rem 0.6rem;
  border: 1px dashed var(--muted-foreground);
  border-radius: 6px;
}

/* Rows of fields. */
.pair { display: grid; grid-template-columns: repeat(2, minmax(0, 1fr)); gap: 0.25rem 0.75rem }
.pair > small { grid-column: 1 / -1 }
.pair.weight { grid-template-columns: repeat(2, minmax(0, 1fr)) 4.2rem }
.pair > .tick { align-self: end; padding-bottom: 0.45rem }
.packaging { padding-left: 0.75rem; border-left: 2px solid var(--edge) }
.with-tick { display: flex; align-items: end; gap: 0.75rem }
.with-tick > label:has([role="combobox"]) { margin-bottom: -6px }
.with-tick > label { flex: 1; min-width: 0 }
.with-tick > label:has([type="checkbox"]) { flex: none; padding-bottom: 0.45rem }

[role="tablist"] { flex: none; padding-inline: 1rem }

[role="tabpanel"] {
  flex: 1;
  min-height: 0;
  margin: 0;
  padding: 0;
  overflow-y: auto;
  background: var(--desk);
}

/* A tab that's read from top to bottom. */
.screen {
  display: grid;
  grid-template-columns: minmax(0, 1fr);
  gap: 1rem;
  max-width: 68rem;
  margin-inline: auto;
  padding: 1.75rem 1rem 3rem;
}

.screen h2 { font: 600 1.6rem var(--font-heading) }

.table-card {
  display: grid;
  grid-template-columns: minmax(0, 1fr);
  gap: 0.5rem;
  padding: 1rem 1.25rem;
  border: 1px solid var(--edge);
  border-radius: 8px;
  background: var(--background);
}

.table-card td.lines { white-space: pre }
.links { display: flex; flex-wrap: wrap; gap: 0.25rem }

@media (max-width: 760px) {
  [role="tablist"] { justify-content: space-between; gap: 0; padding-inline: 0.6rem }
  [role="tab"] { font-size: 0.85rem }
}

@media print {
  .app:has(.screen), .app > main:has(.screen) { display: block; height: auto }
  .app > header.top-bar, [role="tablist"] { display: none }
  [role="tabpanel"] { overflow: visible; background: none }
}
