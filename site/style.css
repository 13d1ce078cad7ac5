@import "stet/look";

@palette { color: #a63e28; gray: warm }

:root {
  --serif: "Iowan Old Style", Palatino, Georgia, serif;
  --font-sans: var(--serif);
  --font-heading: var(--serif);
  --font-size: 16px;
  --paper: #f8f1e0;
  --ink: #33302b;
  --faded: #6b6459;
  --rule: #ddd0b3;
  --sunlight: #fbe3a6;
  --lifted: 0 1px 6px rgb(40 40 50 / 0.3);
}

main {
  --notebook: 24rem;
  display: grid;
  grid-template-columns: minmax(0, 1fr) var(--notebook);
  height: 100dvh;
  background: var(--paper);
  color: var(--ink);
}

/* The map, and what lies over it. */

/* The canvas fills the stage. Whatever lies over it needs a cell of this grid, to stay out of the
   clearing, where the view keeps the places that matter. */
.stage {
  container-type: inline-size;
  position: relative;
  display: grid;
  grid-template:
    "instruments toggles" auto
    "clearing clearing" minmax(0, 1fr)
    "controls controls" auto / minmax(0, 1fr) auto;
  overflow: hidden;
  user-select: none;
}
#clearing { grid-area: clearing; }
canvas { position: absolute; inset: 0; width: 100%; height: 100%; cursor: crosshair; touch-action: none; }
canvas.over-mark { cursor: pointer; }

.instruments {
  position: relative;
  grid-area: instruments;
  justify-self: start;
  display: flex;
  gap: 1.25rem;
  margin: 0.75rem 0 0 0.75rem;
  padding: 0.45rem 0.9rem;
  border-radius: 0.5rem;
  background: var(--paper);
  box-shadow: var(--lifted);
}
.instruments dt { color: var(--faded); font-size: 0.68rem; letter-spacing: 0.1em; text-transform: uppercase; }
.instruments dd { margin: 0; font-size: 1.15rem; font-variant-numeric: lining-nums tabular-nums; white-space: nowrap; }
#height { min-width: 3.4em; font-weight: bold; }
.vane { display: inline-flex; margin-right: 0.3rem; vertical-align: -0.12em; color: #2f5673; }

.toggles { position: relative; grid-area: toggles; align-self: start; display: flex; gap: 0.4rem; margin: 0.75rem 0.75rem 0 0; }
.stage button { border: 0; background: var(--paper); color: var(--ink); box-shadow: var(--lifted); }
.stage button:hover { background: var(--sunlight); }
.stage button[aria-pressed="true"] { background: var(--ink); color: var(--paper); }

.controls {
  position: relative;
  grid-area: controls;
  display: grid;
  gap: 0.5rem;
  margin: 0 0.75rem 1rem;
  justify-items: center;
  pointer-events: none;
}
/* The country beside the status line and the buttons is still the map. */
.controls > * { pointer-events: auto; }
.choices { display: flex; gap: 0.5rem; }
.choices button { height: 2.75rem; padding-inline: 1.1rem; border-radius: 2rem; font-size: 1.05rem; }
#situation {
  margin: 0;
  padding: 0.25rem 0.9rem;
  border-radius: 1rem;
  background: rgb(38 42 54 / 0.8);
  color: var(--paper);
  font-style: italic;
  text-align: center;
}
/* A phone's browser moves a tap to the nearest thing that answers to one. This rule makes the
   status line such a thing, so a fingertip on it isn't given to the button below. */
#situation:active { cursor: default; }
#situation.urgent { background: #9a3420; }

/* The notebook beside it. */

aside {
  display: flex;
  flex-direction: column;
  gap: 1rem;
  padding: 1.5rem;
  overflow-y: auto;
  border-left: 1px solid var(--rule);
}
:is(.again, .future, .radio, .reading) button:not(.primary) { background: var(--rule); color: var(--ink); }
h1 { margin: 0; font-size: 1.5rem; font-style: italic; font-weight: normal; line-height: 1.05; }
aside:has(.preface) h1 { margin-top: 1rem; font-size: 2.9rem; }

.preface { display: grid; gap: 1.25rem; }
.lede { margin: 0; font-size: 1.2rem; line-height: 1.4; }
.preface > button { height: 3rem; font-size: 1.2rem; }
.guide { display: grid; gap: 0.8rem; margin: 0; padding: 0; }
.guide li { display: grid; grid-template-columns: 1.9rem 1fr; margin: 0; }
.guide svg { margin-top: 0.2rem; color: var(--primary-text); font-size: 1.15rem; }
.guide p { margin: 0; line-height: 1.35; }

.tally { margin: 0; color: var(--faded); }
.tally > * { white-space: nowrap; }
.tally button { padding: 0.5rem; margin: -0.5rem; }
.tally button:enabled { color: var(--ink); text-decoration: underline; }
.tally button:disabled { opacity: 1; }
.slipping { color: #9a3420; font-weight: bold; }

.villages { display: grid; gap: 2px; margin: 0 -0.6rem; padding: 0; outline: 0; list-style: none; }
.villages li { margin: 0; border-radius: 0.4rem; transition: background-color 0.8s; }
.villages li.in-reach { background: var(--sunlight); }
.villages li:not(.in-reach):has(.future) { background: #efe6d0; }
.villages li > button {
  display: flex;
  flex-wrap: wrap;
  gap: 0 0.5rem;
  align-items: baseline;
  justify-content: space-between;
  width: 100%;
  padding: 0.2rem 0.6rem;
  line-height: 1.2;
  text-align: start;
}
/* This breaks the line, so a warning sits beside the name if there's room, and the rows stay put. */
.villages li > button::before { content: ""; order: 1; width: 100%; }
.villages .slipping { font-size: 0.8rem; white-space: nowrap; }
.villages .slipping svg { margin-right: 0.15rem; }
.whereabouts, .prospect { order: 2; color: var(--faded); }
.whereabouts { font-size: 0.8rem; }
.prospect { font-size: 0.85rem; font-style: italic; }
.in-reach .prospect { color: #7d4300; font-weight: bold; }

.future { display: grid; gap: 0.6rem; padding: 0.3rem 0.6rem 0.7rem; }
.future p { margin: 0; line-height: 1.3; }
.future small { display: flex; gap: 0.35rem; align-items: center; color: #7d4300; font-size: 0.78rem; font-style: italic; }

h2 { margin: 0 0 0.5rem; color: var(--faded); font-size: 0.75rem; font-weight: normal; letter-spacing: 0.12em; text-transform: uppercase; }
.laments { scroll-margin-top: 0.75rem; }
.laments p { margin: 0 0 0.6rem; font-style: italic; line-height: 1.3; }
.laments time { margin-right: 0.5rem; color: var(--faded); font-size: 0.75rem; font-style: normal; }
.help { margin-top: auto; }

/* The memoir. */

main:has(aside > .memoir) { --notebook: min(36rem, 48vw); }
aside:has(> .memoir) { padding: 1.5rem 2.25rem 0; }
aside:has(> .memoir) h1 { color: var(--faded); font-size: 1rem; text-align: center; }
.memoir { font-size: 1.08rem; line-height: 1.5; animation: appear 1.5s; }
.memoir header { margin: 0.75rem 0 1.25rem; text-align: center; }
.memoir h2 { margin: 0; outline: 0; color: var(--ink); font-size: 2.2rem; letter-spacing: 0; line-height: 1.1; text-transform: none; }
.memoir header p { margin: 0.25rem 0 0; color: var(--faded); font-style: italic; }
.memoir > p { margin: 0 0 0.9rem; }
/* The large "I" is a word by itself, and the browser would otherwise drop the space after it. */
.flight { white-space: pre-wrap; }
.flight::first-letter { padding-right: 0.35rem; color: var(--primary-text); initial-letter: 2; }
.memoir h3 { margin: 1.6rem 0 0.8rem; font-size: 1.25rem; font-weight: normal; text-align: center; }
.memoir ul { margin: 0; padding: 0; list-style: none; }
.memoir li { margin: 0 0 0.55rem; font-style: italic; line-height: 1.35; }
.nameless { color: var(--faded); }
.again {
  position: sticky;
  bottom: 0;
  margin-inline: -0.5rem;
  display: flex;
  flex-wrap: wrap;
  gap: 0.5rem;
  justify-content: center;
  margin-top: auto;
  padding: 0.75rem 0;
  border-top: 1px solid var(--rule);
  background: var(--paper);
}

@keyframes appear { from { opacity: 0; } }

/* The shelf, and a memoir that's been taken down from it. */

.shelf p { margin: 0 0 0.4rem; color: var(--faded); font-size: 0.9rem; }
.unshelved { margin: 0; padding: 0.5rem 0.75rem; border-radius: 0.4rem; background: #9a3420; color: var(--paper); }
#lives > span { display: inline-block; padding-block: 0.15rem; }
.reading { width: 36rem; padding-bottom: 0; background: var(--paper); color: var(--ink); }
.reading .memoir { animation: none; }
#flown { margin: 0; color: var(--faded); text-align: center; }
.reading footer { position: sticky; bottom: 0; justify-content: center; padding: 0.75rem 0; border-top: 1px solid var(--rule); background: var(--paper); }

/* The radio. */

.has-signal svg { color: var(--primary-text); }
.radio { width: 32rem; background: var(--paper); color: var(--ink); }
.radio #battery { margin: 0; font-size: 1.15rem; }
.radio ul { margin: 0.75rem 0 0; padding: 0; }
.radio li { display: grid; grid-template-columns: 1fr auto; gap: 0.3rem 1rem; align-items: center; margin: 0; padding: 0.6rem 0; border-top: 1px solid var(--rule); }
.who { display: grid; margin: 0; line-height: 1.25; }
.who b::first-letter { text-transform: uppercase; }
.static { color: var(--faded); line-height: 1.2; font-style: italic; text-align: end; }
.radio blockquote { grid-column: 1 / 3; margin: 0; padding: 0.5rem 0.75rem; border: 0; border-radius: 0.4rem; background: var(--sunlight); color: inherit; font-style: italic; scroll-margin-block: 0.6rem; }

/* What she notices drifts over the top of the map, and never stops a click. */
.notices { position: absolute; inset: 5rem 4rem auto; display: grid; gap: 0.3rem; justify-items: center; pointer-events: none; }
.notices p {
  margin: 0;
  padding: 0.3rem 1rem;
  border-radius: 0.4rem;
  background: rgb(248 241 224 / 0.88);
  font-size: 1.1rem;
  font-style: italic;
  line-height: 1.25;
  text-align: center;
  text-wrap: balance;
  animation: appear 0.8s;
}

@media (max-width: 1100px) {
  .stage { grid-template-areas: "instruments instruments" "clearing toggles" "controls controls"; }
  .toggles { flex-direction: column; }
}

@media (max-width: 760px) {
  .notices { inset: 3.4rem 3.2rem auto 0.5rem; }
  .notices p { padding-inline: 0.5rem; font-size: 0.85rem; }
  .notices p:not(:last-child), main:has(aside > .memoir) .instruments { display: none; }
  aside:has(.villages) h1 { font-size: 1.1rem; }
  .tally { font-size: 0.85rem; }
  main { --notebook: 15rem; }
  aside { gap: 0.6rem; padding: 1rem; }
  aside:has(> .memoir) { padding: 1rem 1rem 0; }
  .again { position: static; }
  .reading { padding-inline: 1rem; }
  aside:has(.preface) h1 { margin-top: 0; font-size: 2.1rem; }
  .instruments { justify-self: stretch; justify-content: space-between; gap: 0.5rem; margin: 0; padding-block: 0.25rem; border-radius: 0; }
  .instruments dd { font-size: min(0.95rem, 4cqw); }
  .toggles { margin-right: 0.5rem; }
  .controls { margin: 0 0.4rem 0.5rem; }
  .choices { gap: 0.3rem; }
  .choices svg { display: none; }
  .choices button { padding-inline: min(0.7rem, 2.8cqw); font-size: min(0.9rem, 4cqw); }
  #situation { font-size: 0.85rem; }
}

/* A phone on its side has no height to spare, so only an upright one puts the notebook below. */
@media (max-width: 760px) and (orientation: portrait) {
  main { grid-template: 58dvh minmax(0, 1fr) / minmax(0, 1fr); }
  main:has(.preface) { grid-template-rows: 38dvh minmax(0, 1fr); }
  main:has(aside > .memoir) { grid-template-rows: 34dvh minmax(0, 1fr); }
  aside { border-top: 1px solid var(--rule); border-left: 0; }
}

@media (min-width: 761px) and (max-width: 1100px) {
  main { --notebook: 19rem; }
  .choices button { padding-inline: 0.7rem; font-size: 0.9rem; }
}
