.findings { display: grid; gap: 0.5rem }

.finding {
  display: grid;
  grid-template-columns: auto 1fr;
  gap: 0.1rem 0.65rem;
  align-items: center;
  padding: 0.65rem 0.8rem;
  border: 1px solid var(--hairline);
  border-radius: var(--radius);
  background: #ffffff08;
  color: #7fe0c8;
  text-align: start;
}

.finding:hover { background: #ffffff14 }
.finding[aria-pressed="true"] { border-color: currentColor; background: #ffffff14 }
.finding.fault { color: var(--coral) }
.finding span { grid-column: 2; color: var(--mist); font-size: 0.875rem; line-height: 1.35 }

/* It has no box, so that it isn't taken for a fourth finding to pick. */
.tip { color: var(--chalk); font-size: 0.9375rem; line-height: 1.35 }
.tip strong { color: var(--amber) }

/* Picking changes only the frame, so the words keep the theme's own colors. */
@media (forced-colors: active) {
  .finding { forced-color-adjust: auto }
  .finding[aria-pressed="true"] { padding: calc(0.65rem - 3px) calc(0.8rem - 3px); border: 4px solid Highlight }
}
