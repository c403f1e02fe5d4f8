.habits { padding: 0; border-top: 1px solid var(--hairline); list-style: none }

.habits li {
  display: flex;
  gap: 0.75rem;
  align-items: center;
  margin: 0;
  padding: 0.7rem 0;
  border-bottom: 1px solid var(--hairline);
}

.habits strong { white-space: nowrap }

.pips { display: flex; gap: 3px; margin-left: auto }
.pips i { width: 0.7rem; height: 0.7rem; border: 1px solid var(--mist); border-radius: 50% }
.pips .slipped { border-color: var(--coral); background: var(--coral) }

@media (forced-colors: active) {
  .pips .slipped { background: CanvasText }
}

/* The main button has a row to itself, and the others stretch to fill theirs. */
.actions button { flex: auto }
.actions .primary { flex-basis: 100% }
