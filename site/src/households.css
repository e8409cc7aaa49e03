label, p { color: var(--faded-ink); font: italic 0.95rem / 1.3 var(--serif) }
p { margin: 0.8rem 0 0.4rem }
ul { margin: 0; padding: 0; list-style: none }

li {
  display: grid;
  grid-template-columns: minmax(0, 1fr) 5.75rem;
  gap: 0.15rem 0.3rem;
  margin: 0;
  padding-block: 0.35rem;
  border-top: 1px solid var(--ruling);
}

input, select {
  width: 100%;
  height: 1.8rem;
  min-height: 0;
  padding-block: 0;
  padding-inline-start: 0.45rem;
  border-color: var(--ruling);
  background-color: #fffaf0;
  color: var(--ink);
  font: 1rem var(--serif);
}

.name { color: var(--red-ink) }
footer { display: flex; flex-wrap: wrap; justify-content: space-between; gap: 0.4rem; margin-top: 0.6rem }
footer button { border-color: var(--ruling); background: none }
