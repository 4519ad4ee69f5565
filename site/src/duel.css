.duel { display: grid; gap: 0.75rem }
.duel h3 { margin: 0; font-size: 1.3rem; text-align: center }

.rolls {
  display: flex;
  align-items: center;
  justify-content: space-around;
  padding-top: 1rem;
  border-top: 1px solid #ffffff14;
}

/* On a narrow phone, the button's words wrap and the dice keep their size. */
.rolls button { flex: 0 1 auto; white-space: normal }

@media (width < 24rem) {
  .rolls { gap: 0.4rem }
  .rolls button { padding-inline: 0.4rem; font-size: 0.85rem }
}

.roller {
  --pip-motion: none;
  flex: none;
  display: grid;
  gap: 0.2rem;
  width: 3.5rem;
  color: var(--die);
  font-size: 1.15rem;
  font-variant-numeric: tabular-nums;
  text-align: center;
}

figure { margin: 0 }
figcaption { color: var(--faint); font-variant-numeric: tabular-nums; text-align: center }
.chart { display: block; width: 100%; overflow: visible }
.chart text { fill: var(--faint); font-size: 10px; dominant-baseline: central }
.level { stroke: #ffffff33 }
.expected { stroke: var(--cream); stroke-dasharray: 3 3 }
polyline { fill: none; stroke: var(--die); stroke-width: 2; stroke-linejoin: round }

@media (forced-colors: active) {
  .chart text { fill: CanvasText }
  .level { stroke: GrayText }
  .expected { stroke: CanvasText }
  polyline { stroke: Highlight }
}
