@import "stet/look";

@palette { color: #f3c77a; gray: cool }

:root {
  --radius: 10px;
  --font-size: 14px;
  --font-heading: "Iowan Old Style", "Palatino Linotype", Palatino, Georgia, serif;
}

html, body { margin: 0; height: 100%; overflow: hidden; background: #0b1a22; }

canvas { position: fixed; inset: 0; width: 100%; height: 100%; touch-action: none; cursor: crosshair; }

.panel {
  position: fixed;
  border: 1px solid #ffffff1c;
  border-radius: 14px;
  background: #0a141cee;
  box-shadow: 0 6px 24px #0005;
}

.toolbar { bottom: 1rem; left: 50%; translate: -50%; display: flex; gap: 2px; padding: 6px; white-space: nowrap; }
.toolbar .primary { margin-right: 6px; }

.no-gpu { top: 45%; left: 50%; translate: -50%; padding: 1rem 1.5rem; }

.hint { bottom: 4.7rem; left: 50%; translate: -50%; margin: 0; padding: 0.35rem 0.9rem; white-space: nowrap; pointer-events: none; }

.guide h2 { outline: none; font: 500 1.45rem var(--font-heading); }
.guide p { margin: 0.7rem 0; }
.guide p:not(.muted) { color: inherit; }

/* The readout lets the pointer through, so that a wind can be drawn behind it. */
.readout { top: 1rem; left: 1rem; width: 20rem; padding: 0.8rem 1rem; pointer-events: none; }
.readout h1 { margin: 0; font-size: 1.45rem; font-weight: 500; letter-spacing: 0; }
.readout p { margin: 0; }

.strengths { margin: 0.3rem 0 0.6rem; }
.strengths div { display: flex; align-items: end; gap: 2px; height: 2.2rem; }
.strengths div span { flex: 1; min-height: 3px; border-radius: 1px; }
.strengths figcaption { display: flex; justify-content: space-between; margin-top: 2px; }

.census { display: flex; justify-content: space-between; margin: 0; }
.census dd { margin: 0; font-size: 1.1rem; font-variant-numeric: tabular-nums; }
.census dt, .strengths figcaption, .key { font-size: 0.75rem; color: var(--muted-foreground); }

.key { display: flex; flex-wrap: wrap; gap: 0 0.9rem; margin: 0.6rem 0 0; padding: 0; list-style: none; }
.key li { display: flex; align-items: center; gap: 5px; margin: 0; }
.key li::before { content: ""; width: 11px; height: 11px; border: 2px solid var(--ring-color); border-radius: 50%; }
.offer { --ring-color: #7cffbc; }
.shirker { --ring-color: #ce6fff; }
.refusal { --ring-color: #ff5069; }
.owing, .counted { --ring-color: #ffed30; }
.hearer, .heard { --ring-color: #27f3ff; }
.key .hearer::before { background: var(--ring-color); scale: 0.65; }

.portrait {
  top: 1rem;
  right: 1rem;
  display: flex;
  flex-direction: column;
  gap: 0.4rem;
  width: 21.5rem;
  max-height: calc(100dvh - 6rem);
  padding: 0.6rem 1rem 1rem;
}

.portrait header { display: flex; align-items: center; gap: 0.5rem; }
.portrait header button { margin: 0 -0.5rem 0 auto; }
.portrait h2 { margin: 0; font: 500 1.45rem var(--font-heading); }
.portrait p { margin: 0; }
.portrait .vitals { font-size: 0.8rem; }
.portrait footer { display: grid; grid-template-columns: 1fr 1fr; gap: 0.4rem; }
.resting { font-size: 0.8rem; line-height: 1.2; color: #a9d4ff; font-variant-numeric: tabular-nums; }
.bad-name { display: flex; justify-content: space-between; font-variant-numeric: tabular-nums; }
.bad-name span { color: var(--ring-color); }
.shirks { color: #e3b5ff; background: #ce6fff30; }
.grudge { margin-left: 0.5rem; font-size: 0.75rem; color: #ff8d9c; white-space: nowrap; }

.tallies { min-height: 0; overflow: auto; --row-background: transparent; }

/* Rows scroll beneath the headings, so those can't be see-through as the rest of the panel is. */
.tallies thead th { background: #0a141c; }

/* The figures take the width that they need, and the name and its mark wrap in what's left. */
.tallies table { table-layout: auto; min-width: 0; }
.tallies :is(th, td) { min-width: 4.4rem; height: auto; padding-block: 0.2rem; }
.tallies :is(th, td):first-child { width: 100%; white-space: normal; }

@media (max-width: 700px) {
  .toolbar { gap: 0; width: max-content; max-width: calc(100vw - 1rem); }
  .toolbar .primary { flex: none; }
  .toolbar .primary svg { display: none; }
  .toolbar .icon { flex-shrink: 1; width: 2.3rem; min-width: 0; padding-inline: 0; }
}

/* In a small window the card goes along the bottom. camera.stet keeps its bird clear of the panels. */
@media (max-width: 700px), (max-height: 500px) {
  .toolbar { bottom: 0.5rem; }
  .readout { top: 0.5rem; left: 0.5rem; width: 19rem; padding: 0.4rem 0.6rem; }
  .readout h1 { font-size: 1.15rem; }
  .readout p { display: none; }
  .strengths { margin-bottom: 0.2rem; }
  .strengths div { height: 1.1rem; }
  .census, .key { line-height: 1.3; }
  .census { flex-wrap: wrap; gap: 0 0.3rem; }
  .key { margin-top: 0.1rem; }
  main:has(.portrait) .readout :is(h1, .strengths) { display: none; }

  .portrait { inset: auto 0.5rem 4rem; width: auto; max-height: max(36dvh, min(17rem, 100dvh - 14.5rem)); gap: 0.15rem; padding: 0.1rem 0.6rem 0.5rem; }
  .portrait p { line-height: 1.25; }
}

/* A phone on its side has no height to spare, so the card goes beside the census. */
@media (min-width: 480px) and (max-height: 500px) {
  .portrait { inset: 0.5rem 0.5rem auto auto; width: 18rem; max-height: calc(100dvh - 4.5rem); }
  main:has(.portrait) .readout { max-width: calc(100vw - 19.5rem); }
  .census { column-gap: 0.15rem; }
  .census dt { font-size: 0.6875rem; }
}
