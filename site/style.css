@import "stet/look";

@palette { color: #ffc247; gray: warm }

:root {
  color-scheme: dark;
  --font-heading: Georgia, "Times New Roman", serif;
  --radius: 10px;
  --amber: #ffc247;
  --brass: #d9ab55;
  --chalk: #fff6e6;
  --coral: #ff7a6b;
  --sky: #6fd8ff;
  --mist: #b3c4c4;
  --night: #0b1519;
  --hairline: #ffffff22;
}

body {
  min-height: 100dvh;
  background: radial-gradient(ellipse at 35% 30%, #1b3a42, #0d1a1f 70%) #0d1a1f;
  color: var(--chalk);
}

/* The cabinet is as tall as the window allows, with the words beside it. */
main {
  --cabinet-width: clamp(17rem, min((100svh - 2rem) * 680 / 840, 100vw - 25rem), 56rem);
  display: grid;
  grid-template:
    "stage header" auto
    "stage panel" 1fr
    "stage footer" auto / var(--cabinet-width) minmax(0, 26rem);
  gap: 1rem clamp(1.25rem, 4vw, 3.5rem);
  place-content: center;
  min-height: 100svh;
  padding: 1rem;
}

main > header { grid-area: header }

canvas {
  grid-area: stage;
  position: sticky;
  top: 1rem;
  width: 100%;
  height: auto;
  aspect-ratio: 680 / 840;
  border-radius: 3.8% / 3.1%;
  box-shadow: 0 1.5rem 4rem #000a;
  user-select: none;
}

h1 {
  color: var(--amber);
  font-size: 2.6rem;
  font-weight: 400;
  line-height: 1;
}

h1 small {
  display: block;
  color: var(--mist);
  font-size: 0.5em;
  font-style: italic;
}

@media (width < 44rem) and (orientation: portrait), (width < 34rem) {
  main {
    grid-template: "header" auto "stage" auto "panel" 1fr "footer" auto / minmax(0, 34rem);
    gap: 0.75rem;
    align-content: stretch;
    padding: 0.75rem;
  }

  canvas { position: static }
  h1 { font-size: 1.5rem }
  h1 small { font-size: 0.6em }
}
