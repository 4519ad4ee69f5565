.finale {
  --grid-width: 12rem;
  display: grid;
  grid-template: "brief brief" "ring duel" / minmax(0, max(26rem, 100dvh - 11.5rem)) 25rem;
  align-items: start;
  justify-content: center;
  gap: 0.75rem 3rem;
}

.panel { display: grid; gap: 0.75rem; padding: 1rem }

.offer { display: grid; align-items: center; min-height: 2.25rem; text-align: center }
.offer p { margin: 0; color: var(--faint) }

@media (width < 56rem) {
  .finale { grid-template: "brief" "ring" "duel" / minmax(0, 32rem) }
}
