.cabinet {
  grid-area: cabinet;
  display: flex;
  border: 3px solid #b9853a;
  border-radius: 16px;
  background: var(--night);
  box-shadow: 0 0 0 4px #3a1f2b, 0 24px 60px #0009;
  overflow: hidden;
}

.glass { position: relative; flex: 1; min-width: 0 }
canvas { display: block; width: 100% }
.over-panel { cursor: pointer }

@media (min-width: 961px) {
  .cabinet { align-self: start }
}

@media (max-width: 600px) {
  .cabinet { margin-inline: -14px; border-inline: 0; border-radius: 0; box-shadow: none }
}
