.screen { max-width: 52rem }
.buttons { justify-content: end }

.paper {
  padding: clamp(1rem, 6vw, 3.5rem);
  background: #fff;
  box-shadow: 0 2px 12px #0002;
  color: #1c1b18;
  font: 1rem/1.5 var(--font-heading);
  overflow-wrap: anywhere;
}

h3 {
  margin: 2rem 0 0.5rem;
  padding-bottom: 0.2rem;
  border-bottom: 1px solid;
  font: 600 1.25rem var(--font-heading);
  break-after: avoid;
}

h4 { margin: 0; font: inherit; font-weight: 700 }
p { margin: 0.25rem 0 0 }
.passage { margin-top: 0.9rem; break-inside: avoid }

figure { margin: 0; font-family: var(--font-sans); break-inside: avoid; print-color-adjust: exact }
figure :global(.add) { display: none }

@media screen {
  figure { overflow-x: auto }
}

@media print {
  .buttons { display: none }
  .screen, .paper { display: block; max-width: none; padding: 0; box-shadow: none }
}
