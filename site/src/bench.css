.bench {
  --bench-gap: 0.6rem;
  grid-area: bench;
  display: grid;
  gap: var(--bench-gap);
  align-content: start;
}

/* The funnel gives up this room to the forecast, so no button moves when a plan begins. */
.planning { --forecast-room: 2.5rem }

.alcove {
  --full-height: clamp(15rem, 100dvh - 25.5rem, 36rem);
  position: relative;
  isolation: isolate;
  height: calc(var(--full-height) - var(--notice-room, 0rem) - var(--forecast-room, 0rem));
  overflow: clip;
  border: 4px solid var(--brass);
  border-radius: 7rem 7rem 1rem 1rem;
  background:
    linear-gradient(transparent 76%, #a9803c38 0),
    radial-gradient(circle at 50% 45%, #fffaf0, #ecd9ae);
  box-shadow: inset 0 0.5rem 1.5rem #5b421859, 0 0 5rem #ffdf9a26;
  cursor: pointer;
  user-select: none;
  touch-action: manipulation;
  -webkit-tap-highlight-color: transparent;
}

.triumphant::before {
  content: "";
  position: absolute;
  z-index: -1;
  top: calc(72% - 30rem);
  left: calc(50% - 30rem);
  width: 60rem;
  height: 60rem;
  background: repeating-conic-gradient(var(--die) 0 10deg, transparent 0 20deg);
  opacity: 0.4;
  animation: spin 60s linear infinite;
}

@keyframes spin { to { rotate: 1turn } }

.coach {
  min-height: 2.7em;
  margin: 0.25rem 0 0;
  line-height: 1.35;
  text-align: center;
  text-wrap: balance;
}

.aids { display: grid; grid-template-columns: 1fr 1fr; gap: 0.5rem }

/* The first column has a set width, since its words change. */
.aids:has(> :nth-child(3)) { grid-template-columns: 33% auto auto; gap: 0.35rem }

.aids:has(> :nth-child(3)) button {
  gap: 0.25rem;
  padding-inline: 0.25rem;
  font-size: min(0.85rem, 3.4vw);
}

.pour-button {
  height: 3.5rem;
  border: 0;
  border-radius: 1rem;
  background: var(--cream);
  box-shadow: 0 5px 0 #a8925f;
  color: var(--ink);
  font: 700 1.25rem var(--font-heading);
  user-select: none;
  touch-action: none;
}

.pour-button:active { translate: 0 4px; box-shadow: 0 1px 0 #a8925f }

@media (height < 47rem), (width < 44rem) {
  .bench { --bench-gap: 0.4rem }
  .alcove { --full-height: clamp(15rem, 100dvh - 21.8rem, 36rem) }
  .pour-button { height: 2.9rem; font-size: 1.1rem }
}

@media (width < 44rem) {
  .alcove { --full-height: clamp(15rem, 100svh - 36rem, 24rem); border-radius: 5rem 5rem 1rem 1rem }
}

/* The funnel is a picture in dark ink on cream. It keeps that ground, where red lines are plain in
   any theme. */
@media (forced-colors: active) {
  .alcove { forced-color-adjust: none; border-color: CanvasText }
  .pour-button { border: 2px solid }
}
