.heading {
  display: flex;
  align-items: center;
  gap: 6px;
  margin: 0 -10px 5px;
  padding: 4px 10px;
  background: var(--kind-tint);
  color: var(--kind-ink);
}

.heading strong, .line, .page { overflow: hidden; text-overflow: ellipsis; white-space: nowrap }
.page { flex: none; max-width: 45%; margin-left: auto; font-size: 12.5px }
.line { display: block }
.lead { font-weight: 600 }
.blank { color: var(--destructive); font-style: italic; text-decoration: underline dotted }
.facts { display: flex; font-size: 13px; column-gap: 10px }
.stacked { flex-direction: column }

/* The method gives way, and the result is never cut short. */
.test-result { display: flex; flex: none; column-gap: 4px }
.outcome { flex: none; max-width: 100%; overflow-wrap: anywhere; white-space: normal }
.left-off { color: var(--muted-foreground); font-style: italic; font-weight: 400 }

.facts :global(svg) {
  display: inline;
  width: 11px;
  height: 11px;
  margin-right: 4px;
  vertical-align: -1px;
}
