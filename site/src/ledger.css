.ledger { display: grid; grid-template-columns: 100%; gap: 1rem; color: var(--mist) }
h2, p { margin: 0 }
.overview { font-size: 1rem }
h2:focus { outline: none }

.chart small { display: flex; justify-content: space-between }

.chart ol {
  display: flex;
  height: 6.5rem;
  margin: 0;
  padding: 0;
  border-top: 1px dashed var(--hairline);
  border-bottom: 1px solid var(--hairline);
  list-style: "";
}

.chart li { position: relative; flex: 1; margin: 0 }
.chart i { position: absolute; inset: auto 12% 0; max-width: 2.5rem; min-height: 2px; margin: auto; background: var(--amber) }
.chart li:hover i { background: var(--chalk) }

/* The padding keeps the focus ring clear of the words. */
.kinds { margin-inline: -0.625rem; padding-inline: 0.625rem; overflow: auto }
.kinds :is(th, td) { height: 2rem; padding: 0 0.75rem; vertical-align: middle; white-space: nowrap }
.kinds tr > :first-child { padding-left: 0 }
.kinds tr > :last-child { padding-right: 0 }

/* This line takes no room from the headers. Paper keeps the look's, since shadows don't print. */
@media screen {
  .kinds th { border: 0; box-shadow: 0 1px var(--input) }
}

.standings { margin: 0; padding: 0; list-style: none }
.standings li { display: flex; gap: 1rem; justify-content: space-between; margin: 0; padding: 0.3rem 0 }
.standings :is(strong, em) { white-space: nowrap }
.standings .fault { color: var(--coral) }

footer { display: flex; flex-wrap: wrap; gap: 0.5rem }
footer .primary { flex: 1 }

@media (forced-colors: active) {
  .chart i { background: CanvasText }
  .chart li:hover i { background: Highlight }
}
