.toolbox { grid-area: tools; display: flex; flex-direction: column; gap: 0.9rem }
.primary { min-height: 2.75rem; font-size: 1rem }

.tools { display: grid; grid-template-columns: 1fr 1fr; gap: 0.4rem }

.tools button {
  display: flex;
  flex-direction: column;
  align-items: center;
  gap: 0.2rem;
  padding: 0.45rem 0 0.35rem;
  border: 1px solid #ffffff1c;
  border-radius: 10px;
  background: #ffffff0a;
  color: var(--mist);
  font-size: 0.8125rem;
}

.tools :global(svg) { width: 1.4rem; height: 1.4rem }
.tools button:hover { background: #ffffff18; color: var(--cream) }
.tools button[aria-pressed="true"] { border-color: var(--brass); background: #ecc8791c; color: var(--brass) }

.advice { min-height: 3lh; margin: 0; color: var(--cream); font: italic 1rem / 1.3 var(--serif) }
.extras { display: flex; justify-content: space-between }

@media (max-width: 62rem) {
  .toolbox { display: grid; grid-template-columns: 1fr auto; gap: 0.6rem 0.2rem; align-items: center }
  .tools { order: -2; grid-column: 1 / -1; grid-template-columns: repeat(8, 1fr); gap: 0.25rem }
  .advice { order: -1; grid-column: 1 / -1; min-height: 2lh; text-align: center }
}

/* A phone has no room for eight labels in a row. */
@media (max-width: 40rem) {
  .tools { grid-template-columns: repeat(4, 1fr) }
  .primary { padding-inline: 0; font-size: min(1rem, 4.4vw) }
}
