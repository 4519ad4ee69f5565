.tray {
  display: grid;
  grid-template-columns: repeat(6, minmax(0, 1fr));
  gap: 0.5rem;
  margin: 0;
  padding: 0;
  list-style: none;
  text-align: center;
  white-space: nowrap;
}

li > :first-child {
  display: block;
  width: 100%;
  height: auto;
  margin-bottom: 0.2rem;
  padding: 0;
  border-radius: 20%;
  transition: translate 0.12s, box-shadow 0.12s;
}

.lit > :first-child { translate: 0 -3px; box-shadow: 0 0 0 3px var(--cream), 0 0 1rem var(--die) }
.unpoured { --face: #00000033; --pip: var(--die); --edge: var(--die) }
button.unpoured:enabled:hover { --face: #ffffff1f }
span { font-weight: 700 }

@media (forced-colors: active) {
  .unpoured, button.unpoured:enabled:hover { --face: Canvas; --pip: CanvasText; --edge: CanvasText }
  .lit { border-radius: 0.6rem; outline: 3px solid Highlight; outline-offset: 2px }
  .lit > :first-child { translate: none; box-shadow: none }
}
