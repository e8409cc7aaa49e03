header {
  display: flex;
  align-items: center;
  justify-content: space-between;
  margin-inline: 1.1rem;
  padding-block: 0.4rem 0.2rem;
  border-bottom: 1px solid var(--ruling);
}

header + .leaf { padding-top: 0.2rem }
h2 { margin: 0; font-family: var(--serif); font-size: 1.5rem; font-weight: 400 }
p { margin: 0; text-wrap: wrap; font-family: var(--serif); font-size: 1rem; line-height: 1.3; overflow-wrap: anywhere }

.weather, .ending, .waiting { font-style: italic; text-align: center; text-wrap: balance }
.weather { margin-block: 0.2rem 0.7rem; color: var(--faded-ink) }
.waiting { margin-block: 3rem; color: var(--faded-ink) }
.ending { padding-top: 0.7rem; border-top: 1px solid var(--ruling); color: var(--red-ink) }

ol { margin: 0; padding: 0; list-style: none }

li {
  display: grid;
  grid-template-columns: 2.2rem 1fr;
  gap: 0.6rem;
  align-items: baseline;
  margin: 0;
  padding-block: 0.35rem;
  border-top: 1px solid var(--ruling);
}

li, .ending { animation: ink 0.7s }
time { color: var(--red-ink); font-family: var(--serif); font-size: 0.875rem; text-align: end }
small { color: var(--faded-ink); font-style: italic; white-space: nowrap }

@keyframes ink { from { opacity: 0 } }
