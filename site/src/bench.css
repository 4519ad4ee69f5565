.bench { grid-area: bench; display: grid; gap: 0.75rem; align-content: start }

.alcove {
  height: clamp(15rem, 100dvh - 23.5rem, 36rem);
  overflow: hidden;
  border: 4px solid var(--brass);
  border-radius: 7rem 7rem 1rem 1rem;
  background:
    linear-gradient(transparent 76%, #a9803c38 0),
    radial-gradient(circle at 50% 45%, #fffaf0, #ecd9ae);
  box-shadow: inset 0 0.5rem 1.5rem #5b421859, 0 0 5rem #ffdf9a26;
  cursor: pointer;
  user-select: none;
  touch-action: manipulation;
  -webkit-tap-highlight-color: transparent;
}

.tray { display: grid; grid-template-columns: repeat(6, 1fr); gap: 0.5rem; margin: 0; padding: 0; list-style: none; text-align: center }

.pour-button {
  height: 3.5rem;
  border: 0;
  border-radius: 1rem;
  background: var(--cream);
  box-shadow: 0 5px 0 #a8925f;
  color: var(--ink);
  font: 700 1.25rem var(--font-heading);
  user-select: none;
  touch-action: none;
}

.pour-button:active { translate: 0 4px; box-shadow: 0 1px 0 #a8925f }
