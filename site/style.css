@import "stet/look";

@palette { color: #ffc247; gray: cool }

:root {
  color-scheme: dark;
  --font-heading: Georgia, "Times New Roman", serif;
  --radius: 10px;
  --amber: #ffc247;
  --brass: #d9ab55;
  --chalk: #fff6e6;
  --coral: #ff7a6b;
  --sky: #6fd8ff;
  --mist: #b3c4c4;
  --night: #0b1519;
  --hairline: #ffffff22;
}

body {
  min-height: 100dvh;
  background: radial-gradient(ellipse at 35% 30%, #1b3a42, #0d1a1f 70%) #0d1a1f;
  color: var(--chalk);
}

/* The cabinet is as tall as the window allows, with the words beside it. */
main {
  --cabinet-width: clamp(17rem, min((100svh - 2rem) * 680 / 880, 100vw - 25rem), 56rem);
  display: grid;
  grid-template:
    "stage header" auto
    "stage panel" 1fr
    "stage footer" auto / var(--cabinet-width) minmax(0, 26rem);
  gap: 1rem clamp(1.25rem, 4vw, 3.5rem);
  place-content: center;
  min-height: 100svh;
  padding: 1rem;
}

main > header { grid-area: header; display: flex; align-items: center }
main > footer { grid-area: footer }

canvas {
  grid-area: stage;
  position: sticky;
  top: 1rem;
  width: 100%;
  height: auto;
  aspect-ratio: 680 / 880;
  border-radius: 3.8% / 2.95%;
  box-shadow: 0 1.5rem 4rem #000a;
  user-select: none;
}

canvas.drawing { cursor: crosshair; touch-action: none }

h1 {
  margin: 0 auto 0 0;
  color: var(--amber);
  font-size: 2.6rem;
  font-weight: 400;
  line-height: 1;
}

h1 small {
  display: block;
  color: var(--mist);
  font-size: 0.5em;
  font-style: italic;
}

h1, h2 { letter-spacing: 0 }

.panel {
  grid-area: panel;
  display: flex;
  flex-direction: column;
  gap: 1rem;
  padding-top: clamp(0rem, (100svh - 42rem) / 4, 4rem);
  color: var(--mist);
  font-size: 1rem;
}

.panel > * { margin: 0 }

h2 {
  color: var(--chalk);
  font-family: var(--font-heading);
  font-size: 1.7rem;
  font-weight: 400;
  line-height: 1.2;
}

strong { color: var(--chalk) }

.steps {
  display: grid;
  gap: 1rem;
  margin: 0.25rem 0;
  padding: 0;
  list-style: none;
}

.steps li { position: relative; margin: 0; padding-left: 2.75rem }

.steps li::before {
  content: counter(list-item);
  position: absolute;
  inset: 0.2rem auto auto 0;
  width: 2rem;
  border: 1px solid var(--brass);
  border-radius: 50%;
  color: var(--brass);
  font: italic 1.1rem / 1.9rem var(--font-heading);
  text-align: center;
}

.actions { display: flex; flex-wrap: wrap; gap: 0.5rem }
.actions button { min-height: 3rem; padding-inline: 1.1rem; font-size: 1rem }
.actions .primary { flex: 1 }

.yours { color: var(--sky) }
.real { color: var(--amber) }
.panel .score { color: var(--chalk); font-size: 2.75rem; font-variant-numeric: lining-nums tabular-nums; line-height: 1 }
.verdict { display: flex; flex-wrap: wrap; gap: 0 1rem; align-items: baseline }
.verdict > * { margin: 0 }
.rating { color: var(--amber); font: italic 1.3rem var(--font-heading) }
.challenge { padding: 0.5rem 0.8rem; border-radius: var(--radius); background: #ffc2471c; color: var(--amber) }
.hint { font-size: 0.875rem }
.pace { display: flex; gap: 1rem; align-items: center; justify-content: space-between }
.tally { font-variant-numeric: tabular-nums }
.tally progress { width: 100% }

/* A bin's count takes no room of its own, since a page that changes height can move the curtain. */
.key-hint { display: grid; align-items: center }
.key-hint span { grid-area: 1 / 1 }
.key-hint .count { margin-block: -0.5lh }
.key-hint .unseen { visibility: hidden }

dialog { background: #132a31 }
.help { display: grid; gap: 0.9rem; color: var(--mist) }
.help > * { margin: 0 }

@media (width < 44rem) and (orientation: portrait), (width < 34rem) {
  main {
    grid-template: "header" auto "stage" auto "panel" 1fr "footer" auto / minmax(0, 34rem);
    gap: 0.75rem;
    align-content: stretch;
    padding: 0.75rem;
  }

  canvas { position: static }
  .panel { padding-top: 0 }

  /* The score and buttons come first, so that they're in reach without scrolling the cabinet away. */
  .actions { order: -1 }
  .verdict, .challenge { order: -2 }

  h2 { font-size: 1.4rem }
  h1 { font-size: 1.5rem }
  h1 small { font-size: 0.6em }
}

/* A contrast theme paints over every background that isn't one of its own colors. */
@media (forced-colors: active) {
  .actions button:disabled { opacity: 1 }
  .tally progress { outline: 1px solid CanvasText }
  .tally progress::-webkit-progress-value { background: CanvasText }
  .tally progress::-moz-progress-bar { background: CanvasText }
}
