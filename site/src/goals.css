.goals {
  --grid-width: clamp(9.5rem, min(50dvh - 10.5rem, 100cqw - 6.25rem), 16rem);
  grid-area: grids;
  display: grid;
  align-content: start;
  gap: 0.75rem;
}

.goal header { display: flex; align-items: center; justify-content: space-between; height: 1.6rem }
.stamp { display: flex; align-items: center; gap: 0.15rem; color: var(--bad); font-weight: 700 }
.stamp.met { color: var(--good) }
