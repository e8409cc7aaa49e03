section { padding-inline: 0.25rem }
.now { display: flex; align-items: center; justify-content: space-between; gap: 0.5rem; min-height: 2.8rem }
.now button { flex: none }

.headline {
  margin: 0;
  color: var(--cream);
  font-family: var(--serif);
  font-size: 1.05rem;
  line-height: 1.25;
  overflow-wrap: anywhere;
}

.ledger {
  display: grid;
  grid-template-columns: 1fr 1.1fr 1.3fr 1.2fr;
  gap: 0;
  margin: 0.3rem 0 0;
  padding-top: 0.5rem;
  border-top: 1px solid #ffffff22;
}

.ledger div { display: flex; flex-direction: column-reverse }
.ledger div:last-child { color: var(--brass); text-align: end }
dt { color: var(--mist); font-size: 0.75rem; font-weight: 400 }
dd { margin: 0; font-size: 1.05rem; font-variant-numeric: tabular-nums }
