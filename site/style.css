@import "stet/look";

@palette { color: #ffd166 }

/* The fair is always at night. picture/ink.stet has the same colors, for the canvas. */
:root {
  --night: #17112b;
  --cream: #fff4dc;
  --brass: #ffd166;
  --steel: #aab4c4;
  --panel-a: #ffa143;
  --panel-b: #5cb2ff;
  --stingy: #f7708a;
  --fair: #bdb5d6;
  --generous: #56dda3;

  /* Only a printout uses the light colors. */
  --background: light-dark(white, #0f0b1e);
  --foreground: light-dark(black, #fff4dc);
  --card: light-dark(white, #1e1737);
  --popover: light-dark(white, #1e1737);
  --muted: light-dark(white, #2a2148);
  --accent: light-dark(white, #302653);
  --secondary: light-dark(white, #2a2148);
  --muted-foreground: light-dark(#444, #bdb5d6);
  --border: light-dark(silver, #382e5c);
  --font-heading: Rockwell, "Roboto Slab", Georgia, "DejaVu Serif", serif;
  --font-sans: -apple-system, "Segoe UI", Roboto, Arial, sans-serif;
}

body { background: radial-gradient(90rem 44rem at 50% 0, #2f1a47, transparent) no-repeat var(--background) }

/* The awning is a band of stripes with a scallop under each. */
body::before {
  content: "";
  display: block;
  height: 40px;
  background:
    linear-gradient(90deg, #cf3a52 50%, #f6e6c8 0) 0 0 / 96px 20px repeat-x,
    radial-gradient(24px 19px at 25% 0, #cf3a52 96%, transparent) 0 20px / 96px 20px repeat-x,
    radial-gradient(24px 19px at 75% 0, #f6e6c8 96%, transparent) 0 20px / 96px 20px repeat-x;
  filter: drop-shadow(0 5px 6px #000a);
}

main { background: none; max-width: 1260px; margin-inline: auto; padding: 24px 24px 64px }
h1, h2, h3, p { margin: 0 }
h1 { color: var(--brass); font-size: 1.9rem; line-height: 1.1; text-shadow: 0 2px 0 #8a2438 }
h2 { font-size: 1.35rem }
h3 { font-size: 1rem }

.stall {
  display: grid;
  grid-template: "cabinet header" auto "cabinet counter" 1fr / minmax(0, 1fr) 400px;
  gap: 14px 28px;
}

.stall > header { grid-area: header; display: grid; grid-template-columns: minmax(0, 1fr); gap: 8px }
.counter { grid-area: counter; display: flex; flex-direction: column; gap: 14px }
.counter .row { --gap: 6px }

.kind-a { --kind: var(--panel-a) }
.kind-b { --kind: var(--panel-b) }

.letter {
  display: inline-grid;
  place-content: center;
  width: 1.6em;
  height: 1.6em;
  border-radius: 6px;
  background: var(--kind);
  color: var(--night);
  font-weight: 700;
}

.stingy { --mood: var(--stingy) }
.fair { --mood: var(--fair) }
.generous { --mood: var(--generous) }

.peg {
  display: inline-grid;
  place-content: center;
  width: 21px;
  height: 21px;
  border-radius: 50%;
  background: var(--mood);
  color: var(--night);
  font-size: 13px;
  font-weight: 700;
}

@media (max-width: 960px) {
  /* Whatever is scrolled into view stays clear of the release button's bar. */
  html { scroll-padding-bottom: 60px }

  main { padding: 16px 14px 48px }
  h1 { font-size: 1.6rem }
  .stall { display: flex; flex-direction: column }
  .counter { display: contents }
}
