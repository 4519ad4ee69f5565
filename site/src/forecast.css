.forecast {
  display: flex;
  align-items: center;
  justify-content: space-between;
  height: var(--forecast-room);
  margin-top: calc(-1 * var(--bench-gap));
  padding: var(--bench-gap) 0.4rem 0;
  font-size: 0.85rem;
  font-variant-numeric: tabular-nums;
  line-height: 1.15;
  white-space: nowrap;
}

.forecast > b { color: var(--faint) }
p { flex: 1 1 auto; display: grid; justify-items: center; min-width: 3.75rem; margin: 0 }
strong { display: flex; align-items: center; gap: 0.3rem }
