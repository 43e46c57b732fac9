.rack { position: relative; flex: none; width: 72px; background: var(--card); border-right: 1px solid var(--border) }

p {
  display: grid;
  place-content: end center;
  height: var(--chute-height);
  padding-bottom: 6px;
  color: var(--muted-foreground);
  font-size: 12px;
  line-height: 1.2;
  text-align: center;
}

.rack :global(ul) { display: grid; grid-template-rows: var(--top) var(--bottom); align-items: end; gap: 0; margin: 0; padding: 0 }

.rack :global(li) {
  gap: 0;
  height: var(--row-height);
  min-height: 0;
  margin: 0;
  padding: 0 2px;
  border: 0;
  background: none;
  box-shadow: none;
}

.rack :global(li > button:not(.letter)) { width: 24px; min-width: 0; height: 27px; min-height: 0; margin: 0; padding: 6px 7px }
.letter { display: grid; width: 38px; height: 27px; min-height: 0 }
button.letter:hover { filter: brightness(1.2) }

.bolted {
  position: absolute;
  inset-inline: 0;
  display: flex;
  align-items: center;
  height: var(--row-height);
  padding: 0 2px;
  border-block: 1px solid var(--steel);
  background: color-mix(in srgb, var(--steel) 30%, var(--night));
  color: var(--steel);
  cursor: not-allowed;
}

.bolted :global(svg) { width: 24px; height: 14px }
.bolted .letter { background: none; color: var(--kind) }

.key { position: absolute; right: 6px; font-size: 12px; line-height: 16px; text-align: right }
.key span { color: var(--brass) }
.corner { position: absolute; inset: auto 0 4px; font-size: 12px; line-height: 13px; text-align: center }

@media (max-width: 600px) {
  .rack { width: 52px }
  .key { right: 3px; font-size: 10.5px }
  .rack :global(li > button:not(.letter)) { width: 18px; padding-inline: 4px }
  .bolted :global(svg) { width: 18px }
  .letter { width: 28px }
}

/* About here, the tray's figures take two lines each. */
@media (max-width: 480px) {
  .key { line-height: 21px }
}
