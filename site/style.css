@import "stet/look";

@palette { color: #2f9c86; buttons: ink }

/* Most views have their styles beside them, in src/. These are the ones that they share, and those
   of the frame, the masthead, the headline, the circle's panel and the dialogs. */
:root {
  --felt: #0d2b2a;
  --ink: #1c1a26;
  --cream: #fbf1d9;
  --faint: #a9c4bb;
  --brass: #dcae4e;
  --good: #8fe6a8;
  --bad: #ffab9b;
  --font-heading: "Iowan Old Style", "Palatino Linotype", Palatino, Charter, "DejaVu Serif", serif;
  --radius: 0.75rem;
}

html, body { background: var(--felt) }
h2, h3 { font-family: var(--font-heading) }

.table-top {
  min-height: 100dvh;
  padding: 0.75rem 1.5rem 1.25rem;
  background: radial-gradient(ellipse at 50% 42%, #1a524b, var(--felt) 75%);
  color: var(--cream);
}

/* The funnel gives up this room to the notice, so the button stays under the thumb when a pour
   starts and the notice goes. */
.table-top:has(.notice p) { --notice-room: 3.5rem }

:where(.masthead .segmented, .aids button, .panel > button, dialog button:not(.primary)) {
  background: #ffffff17;
}

:where(.aids button, .panel > button, dialog button:not(.primary)):enabled:hover {
  background: #ffffff2b;
}

.masthead button { color: var(--cream) }
.masthead .ghost:not(:hover) { background: none }

.masthead, main { max-width: 84rem; margin-inline: auto }
.masthead { display: flex; flex-wrap: wrap; align-items: center; gap: 0.25rem 0.5rem }
.masthead h1 { margin: 0 auto 0 0; color: var(--brass); font-size: 1.2rem }

.workshop {
  display: grid;
  grid-template: "brief brief brief" "ring bench grids" / minmax(0, 1fr) minmax(19rem, 24rem) minmax(0, 1fr);
  gap: 0.75rem clamp(1rem, 2vw, 2rem);
}

.brief {
  grid-area: brief;
  display: block;
  padding: 0.5rem 0;
  text-align: center;
  text-wrap: balance;
}

.brief h2 { margin: 0; font-size: clamp(1.2rem, 2.6vw, 2rem); line-height: 1.25 }
.brief p { margin: 0.35rem 0 0; color: var(--faint); font-size: 1rem }
.brief p span { display: inline-block }
.brief p b:not(.die-name) { color: var(--cream) }

.panel {
  padding: 0.65rem 0.9rem;
  border: 1px solid #ffffff14;
  border-radius: 1rem;
  background: #061a1999;
}

.panel h3 { margin: 0; font-size: 1.05rem }

.circle-so-far {
  --ring-width: max(19rem, 100dvh - 21rem);
  grid-area: ring;
  display: grid;
  grid-template-rows: auto auto 1fr auto auto;
  align-items: center;
  gap: 0.6rem;
}

.circle-so-far > p { margin: 0; color: var(--faint) }

.tip { text-align: center }

dialog { border: 1px solid #ffffff24; background: var(--felt); color: var(--cream) }

/* An element takes a die's color from one of these classes. */
.color-ruby { --die: #ff7070 }
.color-sky { --die: #6fcbff }
.color-honey { --die: #ffc845 }
.color-mint { --die: #8ff0bd }
.color-lilac { --die: #c9a4ff }
.color-ember { --die: #ff9548 }
.color-lime { --die: #c6e64f }
.color-rose { --die: #ffa0d0 }
.color-cobalt { --die: #8a9fff }
.color-toffee { --die: #d2a679 }
.color-jade { --die: #36c9b4 }
.color-pearl { --die: #ebe8f4 }

[class*="color-"] {
  --die-shade: color-mix(in oklab, var(--die) 80%, #3a1c24);
  --die-tint: color-mix(in oklab, var(--die) 78%, white);
}

.die-name { color: var(--die); font-weight: 700 }
.face-tile { display: block; width: 100%; height: auto; overflow: visible }

.face-tile rect {
  fill: var(--face, var(--die));
  stroke: var(--edge, none);
  stroke-width: 0.05;
  stroke-dasharray: 0.14 0.1;
}

.socket { fill: none; stroke: var(--pip, var(--ink)); stroke-width: 0.04 }

/* A new pip pops in, and the others slide over to make room. */
.pip { fill: var(--pip, var(--ink)); transition: var(--pip-motion, cx 0.12s, cy 0.12s, r 0.12s) }
@starting-style { .pip { r: 0 } }

/* On a short window, the funnel gets the room. */
@media (height < 47rem) {
  .table-top { padding-block: 0.4rem 0.6rem }
  .brief { padding: 0.3rem 0 0 }
  .brief h2 { font-size: clamp(1.15rem, 2.6vw, 1.6rem) }
  .brief p { margin: 0 }
}

@media (width < 64rem) {
  .workshop {
    grid-template: "brief brief" "bench grids" "ring ring" / minmax(0, 24rem) minmax(0, 24rem);
    justify-content: center;
  }

  .circle-so-far { --ring-width: 30rem }
}

@media (width < 44rem) {
  .table-top { padding-inline: 0.75rem }
  .workshop { grid-template: "brief" "bench" "grids" "ring" / minmax(0, 26rem); gap: 0.5rem }
  .masthead { gap: 0 }
  .masthead h1 { flex: 1; font-size: 0.8rem; line-height: 1.1 }
  .masthead button { min-width: 0; width: auto; padding-inline: 0.45rem; font-size: 0.75rem }
  .masthead .ghost { font-size: 0.9rem }
  .masthead .ghost span { position: absolute; width: 1px; overflow: hidden; clip-path: inset(50%) }

  /* The verdict takes the same room as the challenge, so the button stays under the thumb. */
  .brief { display: grid; align-content: center; height: 4.6rem; padding: 0 }
  .pouring-again .brief, .finale .brief { height: 5.4rem }
  .brief h2 { font-size: 1.15rem }
  .brief p { margin: 0; font-size: 0.8rem; line-height: 1.3 }
}

@media (prefers-reduced-motion: reduce) {
  * { animation: none !important; transition: none !important }
}

/* In high-contrast mode the browser drops backgrounds and shadows, but leaves an SVG's colors as
   they are, and those of a pressed or current control. So each of those is given the theme's own,
   here and in src/. */
@media (forced-colors: active) {
  .table-top .masthead button[aria-pressed="true"] { background: Highlight; color: HighlightText }
  .face-tile rect { fill: var(--face, CanvasText) }
  .face-tile .pip { fill: var(--pip, Canvas) }
  .face-tile .socket { stroke: var(--pip, Canvas); stroke-width: 0.06 }
}
