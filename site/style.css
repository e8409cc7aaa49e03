@import "stet/look";

@palette { color: #e3b45c; gray: cool }

:root {
  --serif: "Iowan Old Style", "Palatino Linotype", Palatino, Georgia, "Liberation Serif", serif;
  --font-heading: var(--serif);
  --cream: #f6ead2;
  --mist: #a9b4d0;
  --brass: #ecc879;
  --ink: #32281f;
  --faded-ink: #6c5b48;
  --red-ink: #9c3524;
  --ruling: #dccdb0;
  background: #0a0d1c;
}

body {
  background: radial-gradient(ellipse 60% 70dvh at 47% 42dvh, #24305a, #121830 60%, #0a0d1c);
}

/* The tools are on the left, the globe is in the middle and the notebook is on the right. */
.room {
  display: grid;
  grid-template:
    "title stage notebook" auto
    "tools stage notebook" minmax(0, 1fr)
    / 13.5rem minmax(0, 1fr) clamp(18rem, 24vw, 24rem);
  gap: 1rem;
  height: 100dvh;
  min-height: 40rem;
  max-width: 110rem;
  margin-inline: auto;
  padding: 1.25rem;
  overflow: clip;
  isolation: isolate;
  background: none;
}

.room > header { grid-area: title }
.room > header p { margin-top: 0.6rem; color: var(--mist); font-size: 0.875rem }
.room > header .alert { margin-top: 0.6rem; font-size: 0.875rem; text-align: start }
h1 { color: var(--cream); font-size: 2.1rem; font-weight: 400; font-style: italic; line-height: 1.05 }

/* The globe sways behind all else in the room, so it never takes a click that's on a button. */
.stage {
  grid-area: stage;
  place-self: center;
  width: min(100%, (100dvh - 2.5rem) * 0.9);
  z-index: -1;
  border-radius: 1.5rem;
  cursor: grab;
  touch-action: none;
  user-select: none;
}

.stage.aimed { cursor: pointer }
.stage canvas { display: block; width: 100%; aspect-ratio: 0.9; transform-origin: 50% 85% }

@media (prefers-reduced-motion: reduce) {
  .stage canvas { translate: none !important; rotate: none !important }
}

.help { width: min(38rem, 100vw - 2rem); max-width: none; background: #171e3a }
.help p { color: var(--cream) }
.help .shortcuts { display: block; columns: 13rem; column-gap: 2rem }

.toasts { --toasts-inset: 1rem auto auto 50%; translate: -50% }

.unsaved {
  position: fixed;
  inset: auto 1rem 1rem;
  z-index: 2;
  display: flex;
  gap: 0.9rem;
  width: fit-content;
  margin-inline: auto;
  padding: 0.7rem 1rem;
  border-radius: 8px;
  background: #fff;
  box-shadow: 0 4px 16px #0008;
  color: var(--ink);
  font-size: 0.875rem;
}

.unsaved button { flex: none; color: inherit; text-decoration: underline }

.notebook {
  grid-area: notebook;
  display: flex;
  flex-direction: column;
  gap: 0.5rem;
  align-self: center;
  height: min(100%, 52rem);
}

.paper {
  flex: 1;
  display: flex;
  flex-direction: column;
  min-height: 0;
  border-radius: 3px 12px 12px 3px;
  background: linear-gradient(90deg, #dfcfae, #f6edd9 0.9rem, #f9f2e2);
  box-shadow: -5px 0 0 #7c2c22, 0 14px 40px #0008;
  color: var(--ink);
}

.paper [role="tablist"] { flex: none; margin: 0 1.1rem; font-family: var(--serif) }
.paper [role="tab"] { flex: auto; justify-content: center; padding-inline: 0.3rem; font-size: 1rem }
.paper [role="tabpanel"] { flex: 1; display: flex; flex-direction: column; min-height: 0; margin: 0; padding: 0 }
.leaf { flex: auto; min-height: 0; padding: 0.7rem 1.1rem 1rem; overflow-y: auto }

/* On a narrow screen everything is in one column, with the tools just under the globe. */
@media (max-width: 62rem) {
  .room {
    grid-template: "title" "stage" "tools" "notebook" / minmax(0, 1fr);
    gap: 0.75rem;
    height: auto;
    max-width: 44rem;
    padding: 1rem 0.6rem;
  }

  .room > header { text-align: center }
  h1 { font-size: 1.75rem }
  .stage { width: min(100%, max(70dvh, 18rem)) }
  .notebook { flex-direction: column-reverse; height: auto; padding-inline: 0.4rem }
  .paper { flex: none; min-height: 20rem }
}
