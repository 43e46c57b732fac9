.stacking { display: flex; flex-flow: row wrap; gap: 6px }
button { padding-inline: 10px }
.icon { padding: 0 }
input { flex: 1; width: 4rem; min-width: 0 }
input:not(:placeholder-shown) { text-transform: uppercase }
small { flex-basis: 100% }
.steps { display: flex; flex-basis: 100%; gap: 6px }
