@import "stet/look";

@palette { color: #f0a03c }

:root {
  --radius: 10px;
  --font-heading: "Iowan Old Style", "Palatino Linotype", Palatino, Georgia, serif;
  --panel: #0c1f1a;
  --raised: #16322a;
  --edge: #2a4d40;
  --ink: #eef3e2;
  --faint: #a3bba9;
  --amber: #f5ad4e;
  --refusal-edge: #ff8468;
  --refusal-ink: #ffc4b5;
}

body { background: var(--panel) }

/* An ordinary button is raised from the panel. */
.wild-title button, .moves button:not(.primary), .levels button:not(.primary, .ghost, .tile) {
  border-color: var(--edge);
  background: var(--raised);
}

/* The stage fills the window, with a panel down its side. */
.game {
  display: grid;
  grid-template:
    "heading stage" auto
    "supplies stage" auto
    "controls stage" auto
    "notice stage" 1fr
    "legend stage" auto
    "menu stage" auto / 22rem 1fr;
  min-height: 100dvh;
  background: var(--panel);
  color: var(--ink);
}

.stage { grid-area: stage; position: relative; min-height: 16rem }

.stage canvas {
  position: absolute;
  inset: 0;
  width: 100%;
  height: 100%;
}

.stage .spinner { position: absolute; inset: 0; margin: auto; font-size: 2rem }

.bad-link {
  position: absolute;
  top: 0.5rem;
  left: 50%;
  translate: -50%;
  margin: 0;
  padding: 0.3rem 0.8rem;
  border: 1px solid var(--refusal-edge);
  border-radius: var(--radius);
  background: var(--panel);
  color: var(--refusal-ink);
  white-space: nowrap;
  pointer-events: none;
}

#branch { touch-action: none; outline-offset: -3px; -webkit-tap-highlight-color: transparent }
#branch.over-control { cursor: pointer }

.heading { grid-area: heading; padding: 1.5rem 1.5rem 0 }

.heading h1 {
  margin: 0;
  color: var(--amber);
  font-size: 1.1rem;
  font-style: italic;
  font-weight: 400;
}

.heading h2 { margin: 1.25rem 0 0.4rem; font: 700 2rem / 1.15 var(--font-heading) }
.heading p { margin: 0; color: var(--faint) }
.heading small {
  display: block;
  margin-bottom: 0.25rem;
  color: var(--faint);
  font: 600 0.72rem var(--font-sans);
  letter-spacing: 0.1em;
  text-transform: uppercase;
}

.wild-title { display: flex; flex-wrap: wrap; align-items: baseline; column-gap: 0.6rem }
.wild-title + p { margin-top: 0.25rem }

.supplies {
  grid-area: supplies;
  display: grid;
  grid-template-columns: repeat(4, 1fr);
  gap: 0.4rem;
  margin: 1.25rem 1.5rem 0;
}

.supplies div {
  padding: 0.55rem 0.2rem;
  border-radius: var(--radius);
  background: var(--raised);
  text-align: center;
}

.supplies dt { color: var(--faint); font-size: 0.75rem; font-weight: 600 }
.supplies dd { margin: 0 }

.supplies b {
  display: block;
  font-size: 1.65rem;
  line-height: 1.2;
  font-variant-numeric: tabular-nums;
}

.supplies small { color: var(--faint); font-size: 0.72rem; white-space: nowrap }

.notice { grid-area: notice; margin: 0.25rem 1.5rem 1rem }

.notice p {
  margin: 0;
  padding-left: 0.85rem;
  border-left: 3px solid var(--amber);
  font-size: 1.05rem;
}

.notice.refused p { border-color: var(--refusal-edge); color: var(--refusal-ink) }

.controls {
  grid-area: controls;
  display: grid;
  gap: 0.5rem;
  padding: 1.25rem 1.5rem 0.75rem;
}

.controls button { justify-content: center; padding-inline: 0.4rem; white-space: nowrap }

/* The columns don't follow the words, so that no button moves when Stitch names a seam. In a font
   that's too wide for them, the words wrap. */
.moves { display: grid; grid-template-columns: 1fr 1.3fr 2fr 1.4fr; gap: 0.3rem }

.moves button {
  min-height: 3.1rem;
  padding: 0 0.15rem;
  font-size: 0.9rem;
  font-weight: 600;
  line-height: 1.15;
  white-space: normal;
}

.tools {
  display: grid;
  grid-auto-flow: column;
  grid-auto-columns: 1fr;
  gap: 0.4rem;
}

.result {
  grid-column: span 3;
  display: grid;
  place-items: center;
  border-radius: var(--radius);
  background: var(--raised);
  font-size: 1.7rem;
}

.stars { display: inline-flex; gap: 0.15em; color: #4d6f60 }
.stars span { display: flex }
.stars svg { width: 1em; height: 1em }
.stars .earned { color: var(--amber) }
.stars .earned svg { fill: currentColor }

.menu {
  grid-area: menu;
  display: flex;
  justify-content: space-between;
  padding: 0.6rem 0.9rem;
  border-top: 1px solid var(--edge);
}

.menu button[aria-pressed]:not(:hover) { background: none }

dialog { border: 1px solid var(--edge); background: var(--panel); color: var(--ink) }
dialog > header { display: flex; align-items: center; gap: 1rem }
dialog h2 { margin: 0 auto 0 0; font: 700 1.6rem var(--font-heading) }
dialog > header p { margin: 0; color: var(--faint) }

dialog.levels {
  width: 56rem;
  max-width: calc(100vw - 1.5rem);
  padding-top: 0;
  scroll-padding-top: 4.5rem;
}

/* The list opens at the branch that's being played, so the way to the wild ones stays in sight. */
.levels > header {
  position: sticky;
  top: 0;
  z-index: 1;
  flex-wrap: nowrap;
  gap: 0.5rem;
  margin: 0;
  padding-block: 0.8rem 0.5rem;
  background: var(--panel);
}

.levels > header > :not(p) { flex: none }
.levels > header p { font-size: 0.85rem; line-height: 1.1 }
.levels h3 { margin: 1.2rem 0 0.5rem; color: var(--amber); font: 700 1.2rem var(--font-heading) }

.levels ol {
  display: grid;
  grid-template-columns: repeat(auto-fill, minmax(8.6rem, 1fr));
  gap: 0.6rem;
  margin: 0;
  padding: 0;
  list-style: none;
}

.levels li { margin: 0 }

/* The part of that list for wild branches. */
.wild h3 { margin-block: 0.3rem 0 }
.wild > p { margin: 0.1rem 0 0.7rem; color: var(--faint); font-size: 0.85rem }
.wild .ways { display: flex; flex-wrap: wrap; align-items: start; gap: 0.6rem 1.5rem }
.wild .ways > * { flex: 1 1 18rem; display: grid; gap: 0.4rem; margin: 0 }
.wild .draws { grid-template-columns: repeat(4, auto) }
.wild .draws button { justify-content: center; padding-inline: 0.3rem }
.wild form { grid-template-columns: auto minmax(0, 1fr) auto }
.wild form p { grid-column: 1 / -1; margin: 0; color: var(--refusal-ink) }
.wild ol { margin-top: 0.8rem }

.tile {
  display: grid;
  align-content: start;
  justify-items: center;
  gap: 0.2rem;
  width: 100%;
  height: 100%;
  padding: 0.6rem 0.3rem;
  border: 2px solid transparent;
  border-radius: var(--radius);
  background: var(--raised);
  text-align: center;
}

.tile:hover { border-color: var(--edge) }
.tile[aria-pressed="true"] { border-color: var(--amber) }
.tile > svg { width: 100%; height: 5.2rem }
.tile b { font-size: 0.8rem }
.tile small { color: var(--faint) }
.tile .in-progress { color: var(--amber); font-size: 0.8rem; font-weight: 600 }
.leaf-young { fill: #c0dc58 }
.leaf-grown { fill: #41a856 }
.leaf-old { fill: #b06e37 }

dialog.help { width: 42rem; max-width: calc(100vw - 1.5rem) }

.help ol {
  display: grid;
  gap: 0.5rem;
  margin: 1rem 0;
  padding-left: 1.25rem;
}

.help ol b { color: var(--amber) }
.help .legend { margin-block: 1rem }
.help .shortcuts { display: grid; grid-template-columns: 1fr 1fr; column-gap: 2rem }

.legend {
  display: grid;
  grid-template-columns: repeat(3, 1fr);
  margin: 0;
  padding: 0;
  list-style: none;
}

.legend li {
  display: grid;
  justify-items: center;
  margin: 0;
  line-height: 1.35;
}

.legend svg { width: 3.6rem; margin-bottom: 0.3rem }
.legend b { text-transform: capitalize }
.legend small { color: var(--faint) }
.game > .legend { grid-area: legend; margin: 0 1.5rem 1rem }

/* A window gets just one of four layouts:

   wide           the rules above, with the panel beside the stage
   on its side    at least 35rem wide and under 34rem high, with a tighter panel
   upright        under 35rem wide, or under 52rem and portrait, with no room for the panel
   short upright  in place of upright, if it's under 35rem wide and under 42rem high

   The two upright layouts share one arrangement, and each has its own sizes. No block below
   overrides another. */

/* What a small window does without, in any layout. The help has the legend too. */
@media (height < 44rem), (width < 35rem), (width < 52rem) and (orientation: portrait) {
  .game > .legend { display: none }
}

@media (height < 34rem), (width < 35rem) and (height < 42rem) {
  .heading h1 { display: none }
}

@media (height < 34rem) {
  .heading h2 small { display: none }
}

/* On its side. */
@media (width >= 35rem) and (height < 34rem) {
  .heading { padding-top: 0.5rem }
  .heading h2 { margin: 0; font-size: 1.25rem }
  .heading p, .notice p { font-size: 0.85rem }
  .supplies { margin-top: 0.4rem }
  .supplies div { padding-block: 0.2rem }
  .supplies b { font-size: 1.1rem }
  .controls { gap: 0; padding-block: 0.4rem 0 }
  .moves button { min-height: 2.5rem }
  .notice { margin-block: 0 0.25rem }
  .menu { padding-block: 0 }
}

/* The arrangement of both upright layouts. The stage goes between the figures and the buttons. The
   notice's row has a set height, so that the picture doesn't jump when its words change. */
@media (width < 35rem), (width < 52rem) and (orientation: portrait) {
  .game {
    grid-template:
      "heading menu" auto
      "supplies supplies" auto
      "stage stage" 1fr
      "notice notice" var(--notice-height)
      "controls controls" auto / 1fr auto;
  }

  .heading { min-width: 0 }
  .heading h2 small { margin: 0 }
  .heading p { width: calc(100vw - 1.6rem) }
  .menu { align-self: start; border: 0 }
  .menu button { padding-inline: 0.55rem }

  .menu span {
    position: absolute;
    width: 1px;
    height: 1px;
    overflow: hidden;
    clip-path: inset(50%);
  }

  .notice { align-self: center; margin: 0 0.8rem }
  .help .shortcuts { grid-template-columns: 1fr }
}

/* Upright. */
@media (width < 35rem) and (height >= 42rem),
  (width >= 35rem) and (width < 52rem) and (orientation: portrait) {
  .game { --notice-height: 4.9rem }
  .heading { padding: 0.6rem 0 0 0.8rem }
  .heading h1 { font-size: 0.9rem }
  .heading h2 { margin: 0.3rem 0 0.15rem; font-size: 1.4rem }
  .heading p { font-size: 0.85rem }
  .menu { padding: 0.4rem }
  .supplies { margin: 0.5rem 0.8rem 0.6rem }
  .supplies div { padding-block: 0.25rem }
  .supplies b { font-size: 1.2rem }
  .notice p { font-size: 0.92rem; line-height: 1.35 }
  .toasts { --toasts-inset: auto 0.8rem 11rem auto }
  .controls { gap: 0.2rem; padding: 0 0.8rem 0.4rem }
}

/* Short upright. It all closes up so as to stay in view, but the notice has room for four lines. */
@media (width < 35rem) and (height < 42rem) {
  .game { --notice-height: 4.4rem }
  .stage { min-height: 200px }
  .heading { padding: 0.2rem 0 0 0.8rem }
  .heading h2 { margin: 0; font-size: 1.1rem }
  .heading h2 small { font-size: 0.65rem }
  .heading > h2, .wild-title { min-height: 2.75rem; align-content: center }
  .heading p { margin: 0; font-size: 0.8rem; line-height: 1.3 }
  .wild-title { align-items: center; column-gap: 0.4rem }
  .wild-title button { padding-inline: 0.4rem; font-size: 0.8rem }
  .menu { padding: 0.2rem 0.2rem 0 0 }
  .supplies { margin: 0.3rem 0.8rem 0.4rem }
  .supplies div { padding-block: 0.2rem; line-height: 1.2 }
  .supplies b { font-size: 1.1rem }
  .notice p { font-size: 0.85rem; line-height: 1.25 }
  .toasts { --toasts-inset: auto 0.8rem 10rem auto }
  .controls { gap: 0.1rem; padding: 0 0.8rem 0.2rem }
  .moves button { min-height: 2.75rem }
}
