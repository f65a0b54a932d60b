@import "stet/look";

@palette { color: #d2a94f; gray: warm }

:root {
  --font-sans: "Iowan Old Style", "Palatino Linotype", Palatino, "Book Antiqua", Georgia, serif;
  --font-heading: var(--font-sans);
  --font-size: 16px;
  --radius: 4px;
  --gold: #dcb968;
  --paper: #faf3e1;
  --pencil: #7b6b4c;
}

.dark {
  --muted: #ffffff14;
  --muted-foreground: #b4c0b6;
  --secondary: #ffffff17;
  --accent: #ffffff1f;
}

html { background: radial-gradient(120rem 60rem at 40% 10rem, #24403a, #101d1b) #101d1b }
body { background: none }

main {
  max-width: 78rem;
  margin-inline: auto;
  padding: 1.25rem clamp(0.75rem, 3vw, 2rem) 4rem;
  background: none;
}

main > header { margin-bottom: 1.25rem; text-align: center }
main > header p { margin: 0.2rem 0 0; color: var(--muted-foreground) }
h1 { margin: 0; font-size: clamp(1.6rem, 4.5vw, 2.5rem); font-weight: 400 }
h1 em { color: var(--gold) }

.paper {
  border-radius: 2px;
  background: radial-gradient(closest-corner, var(--paper) 60%, #f1e6ca);
  box-shadow: 0 1px 2px #0008, 0 14px 40px #0007;
  color: var(--letters);
}

/* A nib moving edgewise still leaves a hairline, which is the stroke. ink.stet sets its width. */
.ink { fill: currentColor; stroke: currentColor }
.flourishes { color: var(--flourishes) }
.quill { fill: #d9b45c; stroke: #6b5220; stroke-width: 1.3; stroke-linejoin: round }
.quill .holder { fill: #2b2320; stroke: none }
.quill .slit { fill: none; stroke-width: 1.6 }

/* The desk */

.desk {
  display: grid;
  grid-template:
    "pad standing" auto
    "pad tools" 1fr
    "toolbar tools" auto
    "guest-bar guest-bar" auto / minmax(0, 1fr) 18.5rem;
  gap: 0.75rem 2rem;
  outline: none;
  scroll-margin: 1rem;
}

.pad { grid-area: pad; position: relative; align-self: start; user-select: none }
.pad > svg { display: block; width: 100%; touch-action: none; cursor: crosshair }
.pad.signed > svg { touch-action: auto; cursor: default }

@media (prefers-reduced-motion: no-preference) {
  .signed .camera { transition: translate 0.7s, scale 0.7s }
}

/* This lies over the paper, so that nothing moves under the stylus when it appears. */
.resting {
  position: absolute;
  inset: 0.3rem 0.5rem auto;
  margin: 0;
  color: #4d412b;
  font-size: clamp(0.7rem, 2.4vw, 0.85rem);
  text-align: center;
  pointer-events: none;
}

.invitation, .watermark { position: absolute; inset: 0; pointer-events: none }
.invitation p {
  position: absolute;
  inset: 43% 0 auto;
  translate: 0 -50%;
  margin: 0;
  text-align: center;
  color: #4d412b;
  font-size: clamp(0.95rem, 2.4vw, 1.9rem);
  font-style: italic;
}

/* The specimen's flourishes frame the invitation, which stands in for its name. */
.watermark { --flourishes: #e2cd9d; width: 100%; height: 100% }
.watermark .flourish { animation: appear 0.8s }
.watermark .stroke { display: none }

@keyframes appear { from { opacity: 0 } }

.toolbar {
  grid-area: toolbar;
  display: flex;
  flex-wrap: wrap;
  gap: 0.5rem 1rem;
  justify-content: space-between;
}
.toolbar .row { --gap: 0.35rem }

.guest-bar {
  grid-area: guest-bar;
  display: flex;
  flex-wrap: wrap;
  gap: 0.5rem 0.75rem;
  align-items: center;
}
.guest-bar p { margin: 0; color: var(--muted-foreground) }
.guest-bar .end { margin-inline-start: auto }

.standing {
  grid-area: standing;
  position: relative;
  display: grid;
  gap: 0.6rem;
  text-align: center;
}
.standing h2 {
  margin: 0;
  color: var(--gold);
  font-size: 2.1rem;
  font-style: italic;
  font-weight: 400;
}
.standing p { margin: 0.15rem 0 0 }
.standing [role="status"] { min-height: 7.4rem }
.added { color: var(--muted-foreground); font-size: 0.9rem }
.sign { min-height: 3.25rem; font-size: 1.15rem }

.pips {
  display: flex;
  gap: 0.8rem;
  justify-content: center;
  margin: 0.5rem 0 0;
  padding: 0;
  list-style: none;
}
.pips li {
  width: 0.55rem;
  height: 0.55rem;
  margin: 0;
  border: 1px solid var(--gold);
  rotate: 45deg;
}
.pips .reached { background: var(--gold) }

.tools {
  grid-area: tools;
  display: grid;
  gap: 0.5rem;
  align-content: start;
  padding-top: 0.9rem;
  border-top: 1px solid #ffffff24;
}
.tools label { margin-block: 0.4rem }
.setting { display: grid; grid-template-columns: 3rem 1fr; align-items: center }
.setting fieldset { display: flex; width: 100%; margin: 0 }
.setting button { flex: 1 }

.takeaways { display: flex; gap: 0.5rem }
.takeaways button { flex: auto }

.swatch {
  width: 1.25rem;
  height: 1.25rem;
  border: 2px solid var(--paper);
  border-radius: 50%;
  background: linear-gradient(145deg, var(--letters) 50%, var(--flourishes) 50%);
}

/* The scribe's working */

.body { --mark: #2f7fc133 }
.baseline { --mark: #1f66a3 }
.free-end { --mark: #12855a }
.rejected { --mark: #d9730d }

.markings > * {
  fill: none;
  stroke: var(--mark);
  stroke-width: 2;
  vector-effect: non-scaling-stroke;
}
.markings .body { fill: var(--mark); stroke: none }
.markings .rejected { stroke-width: 1.2; stroke-dasharray: 4 3 }

.legend {
  position: absolute;
  inset: auto 0.8rem 0.5rem;
  display: flex;
  flex-wrap: wrap;
  gap: 0 1.1rem;
  margin: 0;
  padding: 0;
  color: #4d412b;
  font-size: 0.85rem;
  pointer-events: none;
}
.legend li { display: flex; gap: 0.35rem; align-items: center; margin: 0 }
.legend li::before { content: ""; width: 1rem; border-top: 2px solid var(--mark) }
.legend .body::before { border-top-width: 0.7rem }
.legend .rejected::before { border-top-style: dashed }
.legend .free-end::before {
  width: 0.75rem;
  height: 0.75rem;
  border: 2px solid var(--mark);
  border-radius: 50%;
}

/* The sheet */

.sheet, .guests {
  margin-top: 2.5rem;
  padding: clamp(1.25rem, 4vw, 3rem);
  outline: 3px double #c9ae72;
  outline-offset: -0.7rem;
}
.sheet hgroup, .guests hgroup { text-align: center }
.sheet h2, .guests h2 {
  margin: 0;
  font-size: clamp(1.4rem, 4vw, 2rem);
  font-style: italic;
  font-weight: 400;
}
.sheet p, .guests p { margin: 0; color: var(--pencil) }
.sheet ol {
  display: grid;
  grid-template-columns: repeat(12, 1fr);
  gap: 1.5rem;
  margin: 1.5rem 0 0;
  padding: 0;
}

/* The grander a signature is, the more room it gets. */
.entry { grid-column: span 3; min-width: 0; margin: 0; list-style: none; text-align: center }
.entry:nth-child(n + 5) { grid-column: span 4 }
.entry:nth-child(n + 8) { grid-column: span 6 }
.entry > svg, .vacancy { width: 100%; aspect-ratio: 3 / 2 }
.entry > svg { display: block }
.caption {
  display: flex;
  gap: 0.2rem;
  align-items: center;
  justify-content: center;
  min-height: 2.2rem;
}
.caption button { color: var(--pencil) }
.caption button:hover { background: #0000000f }
.entry h3, .guest h3 {
  margin: 0;
  color: var(--pencil);
  font-size: 1rem;
  font-variant: small-caps;
  font-weight: 400;
  letter-spacing: 0.12em;
}
.reached h3, .guest h3 { color: inherit }
.vacancy { display: grid; place-items: center; border: 1px dashed #d8c79f; font-style: italic }

/* The guest list */

.guests {
  --foreground: #3b3120;
  --muted: #7b6b4c1f;
  --secondary: #7b6b4c24;
  --secondary-foreground: #3b3120;
  --muted-foreground: #66573a;
  --accent: #7b6b4c1f;
  --border: #d8c79f;
  --input: #c9ae72;
  --background: #fffdf7;
}
.controls {
  display: flex;
  flex-wrap: wrap;
  gap: 0.75rem 1.5rem;
  align-items: center;
  justify-content: center;
  margin-top: 1.5rem;
}
.controls fieldset { margin: 0 }
.controls .segmented { background: var(--muted) }
.everyone { display: flex; flex-wrap: wrap; gap: 0.5rem; align-items: center; justify-content: center }
.everyone label, .everyone select { width: auto; margin: 0 }
.progress { display: grid; gap: 0.3rem; justify-items: center; margin-top: 0.75rem; text-align: center }
.progress progress { width: min(100%, 24rem) }
.guests .nobody {
  margin-top: 1.5rem;
  padding: 2.5rem 1rem;
  border: 1px dashed #d8c79f;
  font-style: italic;
  text-align: center;
}
.pieces {
  display: grid;
  grid-template-columns: repeat(auto-fill, minmax(min(20rem, 100%), 1fr));
  gap: 1.5rem 2rem;
  margin: 2rem 0 0;
  padding: 0;
  list-style: none;
}

/* A row's handle sits at the start of its label, under the piece. */
.guests .pieces > .sortable-row {
  display: grid;
  grid-template: auto auto 1fr / minmax(0, 1fr);
  gap: 0;
  align-items: stretch;
  margin: 0;
  padding: 0;
  border: 0;
  background: none;
}
.guests .pieces .sortable-handle { grid-area: 2 / 1; place-self: center start; z-index: 1; margin: 0; color: var(--pencil) }
.guest { grid-area: 1 / 1 / -1; display: grid; grid-template: subgrid / minmax(0, 1fr) }

/* Containment spares the browser from laying the pieces out again while the pad is written on. */
.piece {
  display: grid;
  contain: strict;
  margin-bottom: 0.5rem;
  background: #fff;
  box-shadow: 0 1px 2px #4d412b55, 0 5px 14px #4d412b30;
}
.opened .piece { outline: 2px solid #c9ae72; outline-offset: 3px }
.piece > svg { width: 100%; height: 100% }
.piece > p { place-self: center; padding: 1rem; font-style: italic; text-align: center }
.label { display: flex; flex-wrap: wrap; align-items: center; justify-content: end; padding-left: 1.75rem }
.label > div { display: flex; align-items: center }
.label h3 { flex: 1; white-space: nowrap }
.label .icon { color: var(--pencil) }
.label button:first-child { margin-right: 0.25rem }
.guests .remark { color: #66573a; font-size: 0.85rem; font-style: italic; line-height: 1.35 }
.guests .alarm { color: #8f2320 }

/* Buttons for fingers need a line of their own. */
@media (max-width: 36rem), (pointer: coarse) {
  .label { justify-content: center; padding: 0 }
  .label h3 { flex-basis: 100%; margin-bottom: 0.25rem; text-align: center }
  .guests .remark { text-align: center }
}

@media (max-width: 36rem) {
  .sheet ol { grid-template-columns: 1fr 1fr; gap: 1rem }
  .entry:nth-child(n) { grid-column: auto }
  .entry:nth-child(n + 7) { grid-column: 1 / -1 }
  .entry:nth-child(n + 7) .vacancy { aspect-ratio: 4 }
}

@media (max-width: 56rem) {
  .desk { grid-template: "pad" "standing" "guest-bar" "toolbar" "tools" / minmax(0, 1fr) }
  /* A phone that's held sideways should show the whole pad, with an edge left to scroll by. */
  .pad { justify-self: center; width: min(100%, 140svh) }
  .legend { position: static; padding: 0 0.8rem 0.5rem }
  .sign { order: -1 }
  .standing [role="status"] { min-height: 6rem }
  .toolbar { justify-content: center }
}

@media print {
  :root, .dark { color-scheme: light }
  html, .paper { background: none; box-shadow: none }
  main { padding: 0 }
  main > header, .desk, .guests, .caption button, .entry:not(.reached), .sheet hgroup p { display: none }
  .sheet { margin: 0 }
  .entry { break-inside: avoid }
}

/* The guests on paper. With no margin, a browser has nowhere to put its own captions. */

@page cards { size: portrait; margin: 0 }
@page c6 { size: 162mm 114mm; margin: 0 }
@page dl { size: 220mm 110mm; margin: 0 }
@page a7 { size: 184mm 133mm; margin: 0 }

.printout { display: none; color: var(--letters) }
.for-card { page: cards }
.for-c6 { page: c6 }
.for-dl { page: dl }
.for-a7 { page: a7 }
.leaf { break-inside: avoid }
.leaf + .leaf { break-before: page }
.block { position: relative; display: grid; grid-template-columns: repeat(var(--across), var(--width)) }
.block > svg { width: var(--width); max-width: none; height: var(--height) }

/* Ten cards and their marks take 190 by 260 mm, and US Letter is the shorter paper, at 279 mm. */
.for-card .leaf { display: grid; justify-content: center; padding: 14.5mm 0 5.5mm }
.block > .marks { position: absolute; overflow: visible; stroke: #000; stroke-width: 0.15mm }

@media print {
  .printout { display: block }
  main:has(> .printout) { max-width: none }
  main:has(> .printout) > :not(.printout) { display: none }
}
