.confetti { position: absolute; top: 62%; left: 50%; pointer-events: none }

i {
  position: absolute;
  width: 14px;
  height: 14px;
  margin: -7px;
  border: 2px solid var(--ink);
  border-radius: 50%;
  background: var(--die);
  opacity: 0;
  animation: burst 1.8s cubic-bezier(0.1, 0.9, 0.3, 1), fall 1.8s ease-in;
}

@keyframes burst {
  from { transform: rotate(var(--angle)) translateY(0) }
  to { transform: rotate(var(--angle)) translateY(var(--throw)) }
}

@keyframes fall {
  from, 70% { opacity: 1 }
  to { translate: 0 90px }
}
