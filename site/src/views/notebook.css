.notebook { margin-top: 14px }
.notebook :global([role=tablist]) { flex-wrap: wrap; row-gap: 0 }

/* The least height keeps the page from jumping when a short topic is chosen. */
.topic { display: flex; flex-direction: column; gap: 12px; min-height: 36rem; margin: 0; padding-top: 22px }
