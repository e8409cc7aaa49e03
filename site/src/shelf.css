header {
  display: grid;
  grid-template-columns: 1fr 1fr;
  gap: 0.35rem;
  margin-inline: 1.1rem;
  padding-block: 0.7rem;
  border-bottom: 1px solid var(--ruling);
}

header :global(button) { padding-inline: 0.3rem; border-color: var(--ruling); background: none }

.shelf { margin: 0; padding-top: 0; list-style: none }
li { display: flex; align-items: center; gap: 0.2rem; margin: 0; padding-block: 0.3rem; border-bottom: 1px solid var(--ruling) }

.choice { flex: 1; display: flex; align-items: center; justify-content: start; gap: 0.6rem; min-width: 0; padding: 0.3rem; border-radius: 8px; text-align: start }
.choice:hover { background: #7c2c220d }
.choice[aria-current="true"] { background: #ecc87955 }

canvas { flex: none; width: 5rem; height: 3.5rem; border-radius: 6px; background: #34416f }

.label { display: grid; min-width: 0; font-family: var(--serif); line-height: 1.25; overflow-wrap: anywhere; white-space: normal }
strong { font-size: 1.05rem; font-weight: 400 }
small { color: var(--faded-ink); font-size: 0.85rem }
small span { white-space: nowrap }
em { color: var(--red-ink); font-size: 0.85rem }
