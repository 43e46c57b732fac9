.confetti { position: absolute; inset: 0; overflow: hidden; pointer-events: none }

i {
  position: absolute;
  bottom: 40px;
  left: 72%;
  width: 11px;
  height: 7px;
  background: var(--kind);
  opacity: 0;
  animation: scatter ease-out, arc;
}

i:nth-child(3n) { background: var(--generous) }

@keyframes scatter {
  0%, 80% { opacity: 1 }
  100% { margin-left: var(--across); rotate: 1 1 1 var(--spin) }
}

@keyframes arc {
  0% { animation-timing-function: ease-out }
  35% { translate: 0 var(--up); animation-timing-function: ease-in }
}

@media (prefers-reduced-motion: reduce) {
  .confetti { display: none }
}
