.goals {
  --grid-width: clamp(9.5rem, min(50dvh - 8.5rem, 100cqw - 6.25rem), 16rem);
  grid-area: grids;
  display: grid;
  gap: 0.75rem;
}

.goal { display: grid; grid-template: auto 1fr / minmax(0, 1fr); align-items: center }

.goal header {
  display: flex;
  align-items: center;
  justify-content: space-between;
  min-height: 1.6rem;
}

.stamp { display: flex; align-items: center; gap: 0.15rem; color: var(--bad); font-weight: 700 }
.stamp.met { color: var(--good) }

@media (width < 44rem) {
  .goals { --grid-width: 100%; grid-template-columns: 1fr 1fr; gap: 0.5rem }
  .goal { padding: 0.3rem 0.5rem }
  .goal h3, .stamp { font-size: 0.85rem }
}
