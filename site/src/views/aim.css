.aim { position: absolute; inset: 6px 0 auto; display: flex; justify-content: center; align-items: center }

input {
  appearance: none;
  flex: none;
  width: calc(var(--travel) + 60px);
  height: 46px;
  margin: 0;
  background: none;
  cursor: ew-resize;
}

input::-webkit-slider-runnable-track { height: 46px; background: none }
input::-webkit-slider-thumb { appearance: none; width: 60px; height: 46px; margin: 0; opacity: 0 }
input::-moz-range-track { background: none }
input::-moz-range-thumb { width: 60px; height: 46px; opacity: 0 }
button { border: 1px solid var(--border); border-radius: 50%; color: var(--brass) }

.aimed { position: absolute; left: 12px; color: var(--muted-foreground); font-size: 12px; line-height: 1.3 }
.aimed b { display: block; color: var(--cream); font-size: 14px }
