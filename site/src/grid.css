.matchup {
  display: flex;
  flex-wrap: wrap;
  align-items: end;
  justify-content: center;
  gap: 0.4rem 0.75rem;
  container-type: inline-size;
}

.grid {
  flex: 0 1 auto;
  width: min(100%, var(--grid-width, 14rem));
  margin: 0;
  table-layout: fixed;
  border-collapse: separate;
  border-spacing: 2px;
}

.grid tr { border: 0; background: none }
.grid th, .grid td { position: relative; height: auto; padding: 0; border: 0; background: none }
.grid tbody td { border-radius: 22%; background: #ffffff0d }

.grid th span {
  display: grid;
  place-items: center;
  aspect-ratio: 1;
  color: var(--die);
  font-size: clamp(0.75rem, 6cqw, 1.05rem);
  font-weight: 700;
  line-height: 1;
}

.waiting th { opacity: 0.55 }

.mark { display: block; aspect-ratio: 1; background: var(--die) }
.grid .mark { position: absolute; inset: 0; animation: appear 0.2s }
.win { border-radius: 22% }
.loss { border-radius: 50%; scale: 0.86 }
.tie { background: var(--faint); clip-path: inset(43% 25% round 2px) }

@keyframes appear { from { scale: 0.3 } }

.totals { flex: 0 0 5.25rem; display: grid; grid-template-columns: 1fr; gap: 0.2rem; margin: 0 }
.totals div { display: block; padding: 0.25rem 0.5rem; border-radius: 0.6rem }
.totals .ahead { background: #ffffff14; box-shadow: inset 0 0 0 1px var(--die) }

.totals dt {
  display: flex;
  align-items: center;
  gap: 0.35em;
  color: var(--cream);
  font-size: 0.85rem;
}

.totals .mark { flex: none; width: 0.85em }

.totals dd {
  margin: 0;
  color: var(--die, var(--faint));
  font: 700 1.5rem / 1.15 var(--font-heading);
}

@container (width < 16rem) {
  .totals { flex-basis: 100%; grid-template-columns: repeat(3, auto); gap: 0; text-align: center }
  .totals div { padding: 0.15rem }
  .totals dt { justify-content: center; font-size: 0.7rem }
  .totals dd { font-size: 1.15rem }
}

/* With only one color, the disc is hollow, so that it isn't taken for the square. */
@media (forced-colors: active) {
  .mark { forced-color-adjust: none; background: CanvasText }
  .loss { background: radial-gradient(closest-side, Canvas 58%, CanvasText 62%) }
  .waiting td { outline: 1px solid GrayText; outline-offset: -1px }
  .totals .ahead { outline: 1px solid; outline-offset: -1px }
}
