.ring {
  position: relative;
  width: min(100%, var(--ring-width, 100%));
  margin-inline: auto;
  aspect-ratio: 1;
  container-type: inline-size;
}

svg { display: block; width: 100%; overflow: visible; animation: fade-in 0.9s }

.arrow path {
  fill: none;
  stroke: var(--cream);
  stroke-width: 0.8;
  stroke-linecap: round;
  stroke-linejoin: round;
}

.arrow text {
  fill: var(--faint);
  font-size: 3.4px;
  text-anchor: middle;
  dominant-baseline: central;
}

.arrow tspan { fill: var(--die); font-weight: 700 }
.wanted { opacity: 0.5 }
.wanted .shaft { stroke-dasharray: 0.1 2 }
.closed .arrow path { stroke: var(--brass) }

/* A light runs round a circle that has just closed. */

.halo {
  fill: none;
  stroke: #ffe39a;
  stroke-width: 3.5;
  stroke-linecap: round;
  stroke-dasharray: 18 82;
  opacity: 0;
}

.closed .halo { animation: lap 2.6s ease-in-out }

.hub {
  position: absolute;
  inset: 0;
  display: grid;
  place-content: center;
  margin: 0;
  color: var(--faint);
  font-size: 3.8cqw;
  text-align: center;
}

.hub b { color: var(--cream); font: 700 13cqw / 1 var(--font-heading) }
.closed .hub b { color: var(--brass) }
.strength { color: var(--cream); font-weight: 700 }

.seat {
  --side: calc(var(--size) * 1cqw);
  position: absolute;
  inset: 0;
  display: grid;
  grid-template: 0.9fr 1fr 1fr / repeat(3, 1fr);
  align-items: stretch;
  gap: calc(var(--side) * 0.035);
  width: var(--side);
  height: var(--side);
  min-height: 0;
  margin: auto;
  padding: calc(var(--side) * 0.07);
  border: 0;
  border-radius: 18%;
  background: var(--die);
  box-shadow: 0 calc(var(--side) * 0.06) 0 color-mix(in oklab, var(--die) 55%, black);
  color: var(--ink);
  font-size: calc(var(--side) * 0.13 + 1.3cqw);
  font-weight: 700;
  line-height: 1;
  transform:
    rotate(var(--angle))
    translateY(calc(var(--reach) * -1cqw))
    rotate(calc(-1 * var(--angle)));
  transition: all 0.6s, filter 0.15s;
}

.seat:disabled { opacity: 1; cursor: default }
.seat:enabled:hover { filter: brightness(1.12) }
.seat > * { display: grid; place-content: center; min-width: 0; min-height: 0 }
.seat b { grid-column: 1 / -1; font-family: var(--font-heading); font-size: 0.9em }
.seat .two-digits { font-size: 0.8em; letter-spacing: -0.05em }
.seat span { border-radius: 25%; background: #ffffff70 }

.seat[aria-current="true"]::before {
  content: "";
  position: absolute;
  inset: -7% -7% -13%;
  border: 2px solid var(--cream);
  border-radius: 22%;
}

/* The mark goes on the corner that's farthest from the hub, where it covers no arrow or score. */
.seat .offered {
  position: absolute;
  top: calc(50% - 54% * clamp(-1, 99 * cos(var(--angle) - 9deg), 1));
  left: calc(50% + 52% * clamp(-1, 99 * sin(var(--angle) + 9deg), 1));
  translate: -50% -50%;
  border-radius: 50%;
  background: var(--felt);
  color: var(--cream);
  font-size: 1.35em;
}

.vacant {
  outline: 2px dashed var(--die);
  outline-offset: -2px;
  background: none;
  box-shadow: none;
  color: var(--die);
  animation: fade-in 0.9s;
}

.vacant span { background: none }

@keyframes fade-in { from, 30% { opacity: 0 } }
@keyframes lap { 15%, 80% { opacity: 0.7 } to { stroke-dashoffset: -300 } }

@media (forced-colors: active) {
  .arrow path, .closed .arrow path { stroke: CanvasText }
  .arrow text, .arrow tspan { fill: CanvasText }
  .wanted { opacity: 1 }
  .halo { stroke: Highlight }
  button.seat { forced-color-adjust: auto; border: 1px solid; background: Canvas; color: CanvasText }
  .seat[aria-current="true"]::before { inset: -9%; border: 3px solid CanvasText }
}
