.pairs :global([role=tablist]) { flex-wrap: wrap; gap: 0; justify-content: space-between }
.pairs :global([role=tab]) { gap: 3px; padding-inline: 4px }
.star { color: var(--brass); fill: currentColor }
.posted { display: grid; grid-template-columns: repeat(auto-fit, minmax(max(168px, 40%), 1fr)); gap: 8px; margin: 0; padding: 10px 0 0 }
.posted > p, label { grid-column: 1 / -1 }
em { display: block; margin-top: 2px; color: var(--cream) }

.panel-card {
  display: grid;
  align-content: start;
  gap: 6px;
  padding: 9px 10px;
  border: 1px solid color-mix(in srgb, var(--kind) 45%, transparent);
  border-radius: 10px;
  background: color-mix(in srgb, var(--kind) 10%, var(--night));
}

.tooth { display: flex; align-items: center; gap: 3px; overflow: hidden }
.tooth > * { flex: none }
.letter { margin-right: 3px }
small { font-size: 13px }
small b { color: var(--stingy) }
