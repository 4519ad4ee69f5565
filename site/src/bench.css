.bench { grid-area: bench; display: grid; gap: 0.6rem; align-content: start }

.alcove {
  height: clamp(15rem, 100dvh - 25.5rem, 36rem);
  overflow: hidden;
  border: 4px solid var(--brass);
  border-radius: 7rem 7rem 1rem 1rem;
  background:
    linear-gradient(transparent 76%, #a9803c38 0),
    radial-gradient(circle at 50% 45%, #fffaf0, #ecd9ae);
  box-shadow: inset 0 0.5rem 1.5rem #5b421859, 0 0 5rem #ffdf9a26;
  cursor: pointer;
  user-select: none;
  touch-action: manipulation;
  -webkit-tap-highlight-color: transparent;
}

.coach { min-height: 2.7em; margin: 0.25rem 0 0; line-height: 1.35; text-align: center; text-wrap: balance }
.aids { display: grid; grid-template-columns: 1fr 1fr; gap: 0.5rem }

.pour-button {
  height: 3.5rem;
  border: 0;
  border-radius: 1rem;
  background: var(--cream);
  box-shadow: 0 5px 0 #a8925f;
  color: var(--ink);
  font: 700 1.25rem var(--font-heading);
  user-select: none;
  touch-action: none;
}

.pour-button:active { translate: 0 4px; box-shadow: 0 1px 0 #a8925f }
