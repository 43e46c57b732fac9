section {
  display: flex;
  flex-direction: column;
  gap: 8px;
  padding: 16px;
  border: 1px solid var(--border);
  border-radius: 12px;
  background: var(--card);
}

.rows { --height: 190px; position: relative; display: flex; margin-top: auto; padding-left: 28px }
.rows button { display: block; flex: 1; min-width: 0; padding: 0 0 4px; border-radius: 6px; text-align: center }
.rows button:hover, .rows [aria-pressed=true] { background: var(--accent) }
.rows [aria-pressed=true] { color: var(--brass); font-weight: 700 }

.rows::after {
  content: "half";
  position: absolute;
  inset: calc(var(--height) / 2) 0 auto;
  border-top: 1px dashed var(--cream);
  color: var(--muted-foreground);
  font-size: 12px;
  pointer-events: none;
}

.bars { display: flex; gap: 2px; align-items: end; height: var(--height); margin: 0 12% 4px }
.bars i { flex: 1; border: 1px solid var(--kind); border-radius: 3px 3px 0 0 }
.bars .stacked { background: var(--kind) }

.places { display: grid; grid-auto-flow: column; grid-auto-columns: minmax(0, 1fr); place-items: end center }
.crowd { height: 88px; margin-top: auto; padding-inline: 1px; text-align: center }
.crowd div { width: 100% }
.crowd i { display: block; width: min(70%, 34px); margin-inline: auto; border-radius: 4px 4px 0 0; background: var(--cream) }
.choice { padding: 8px 0 6px; border: 1px dashed var(--kind); border-radius: 8px }
.choice.stacked { border-style: solid; background: color-mix(in srgb, var(--kind) 16%, transparent) }
.choice p { margin-top: 6px; color: var(--kind); text-align: center }

@media (max-width: 600px) {
  .dense small { font-size: 9px }
}
