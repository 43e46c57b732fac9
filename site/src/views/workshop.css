.workshop { width: 32rem }
.teeth { display: grid; grid-template-columns: repeat(auto-fit, minmax(140px, 1fr)); gap: 10px; margin-block: 14px }

.editor {
  padding: 10px;
  border: 1px solid color-mix(in srgb, var(--kind) 45%, transparent);
  border-radius: 10px;
  background: color-mix(in srgb, var(--kind) 10%, var(--night));
}

.heading { display: flex; align-items: center; gap: 4px }
.letter { margin-right: auto }
.sliders { display: flex; margin-top: 12px }
.sliders > div { display: grid; flex: 1; justify-items: center; gap: 8px }

/* The sliders stand upright, so that their thumbs trace the tooth. */
input {
  writing-mode: vertical-lr;
  direction: rtl;
  width: 22px;
  height: 140px;
  margin: 0;
  border-radius: 4px;
  background: linear-gradient(var(--generous), var(--fair), var(--stingy)) center / 3px 100% no-repeat;
}

input::-webkit-slider-runnable-track { width: 22px; height: 100%; background: none }
input::-webkit-slider-thumb { width: 22px; height: 14px; margin: 0; border: 0; border-radius: 4px; background: var(--kind) }
input::-moz-range-track, input::-moz-range-progress { background: none }
input::-moz-range-thumb { width: 22px; height: 14px; border-radius: 4px; background: var(--kind) }

.checks { display: grid; gap: 8px; margin: 0; padding: 0 }
li { display: flex; align-items: center; gap: 8px; margin: 0 }
.mark { flex: none; color: var(--stingy) }
.passed .mark { color: var(--generous) }
footer { display: flex; justify-content: end; gap: 8px; margin-top: 16px }
