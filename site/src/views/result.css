.release { display: flex; gap: 6px }
.release button { height: 46px }

.release .primary {
  flex: 1;
  background: linear-gradient(#ffe19a, #f3b53f);
  color: var(--night);
  font: 700 1.15rem var(--font-heading);
}

.release .primary:hover { filter: brightness(1.08) }
.release [aria-disabled=true] { opacity: 0.55 }

.result {
  display: grid;
  gap: 6px;
  padding: 10px 14px 12px;
  border: 1px solid var(--border);
  border-radius: 12px;
  background: var(--card);
  transition: border-color 0.3s;
}

.result.wins { border-color: var(--generous) }
.chance { color: var(--muted-foreground) }
.chance b { margin-right: 4px; font: 700 1.8rem var(--font-heading) }
.loses .chance b, .lost { color: var(--stingy) }
.wins .chance b, .won { color: var(--generous) }
.remark { min-height: 2lh; margin-top: 2px }

.tally {
  display: grid;
  grid-template-columns: 4rem 2.6rem 1fr 2.6rem;
  gap: 8px;
  align-items: center;
  font-variant-numeric: tabular-nums;
}

/* This is also the key to the gold marks in the tray. */
.tally:first-of-type > span { color: var(--brass) }
.tally b.lost { text-align: right }
.bar { position: relative; display: flex; justify-content: space-between; height: 12px; background: var(--night) }
.bar i { background: currentColor }
.bar::after { content: ""; position: absolute; inset: -3px calc(50% - 1px); background: var(--cream) }

/* On a narrow screen the button stays in reach while the board is in view. */
@media (max-width: 960px) {
  .release { position: sticky; bottom: 0; z-index: 1; margin: -6px -14px; padding: 6px 14px; background: var(--background) }
}
