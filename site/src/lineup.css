nav { display: grid; grid-template-columns: repeat(5, minmax(0, 1fr)); gap: 0.5rem }

button { display: grid; grid-template-columns: 100%; gap: 0.2rem; opacity: 1; text-align: center }

svg, .veil {
  width: 100%;
  height: 3.25rem;
  border: 1px solid var(--hairline);
  border-radius: 6px;
}

svg { background: var(--night); transform: scaleY(-1) }
button:enabled:hover svg { border-color: var(--chalk) }

.veil {
  display: grid;
  place-items: center;
  background: repeating-linear-gradient(90deg, #590d1e 0, #86192d 6px, #590d1e 12px);
  color: var(--brass);
  font: italic 1.4rem var(--font-heading);
  opacity: 0.6;
}

[aria-current="true"] :is(svg, .veil) { border: 2px solid var(--brass); opacity: 1 }

.heap { fill: var(--amber) }
.guess { fill: none; stroke: var(--sky); stroke-width: 1.5; vector-effect: non-scaling-stroke }
.caption { min-height: 1lh; color: var(--mist); font-size: 0.75rem; white-space: nowrap }

/* Stet's look fills the picked board with the theme's highlight. */
@media (forced-colors: active) {
  .veil, .caption { forced-color-adjust: none; color: CanvasText }
  .veil { border-color: currentColor; background: none; opacity: 1 }
  [aria-current="true"] :is(.veil, .caption) { border-color: currentColor; color: HighlightText }
}
