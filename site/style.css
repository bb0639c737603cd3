@import "stet/look";

@palette { color: #f0a03c }

:root {
  --radius: 10px;
  --font-heading: "Iowan Old Style", "Palatino Linotype", Palatino, Georgia, serif;
  --panel: #0c1f1a;
  --raised: #16322a;
  --edge: #2a4d40;
  --ink: #eef3e2;
  --faint: #a3bba9;
  --amber: #f5ad4e;
}

body { background: var(--panel) }

/* The stage fills the window, with a panel down its side. */
.game {
  display: grid;
  grid-template:
    "heading stage" auto
    "supplies stage" auto
    "notice stage" 1fr
    "controls stage" auto
    "menu stage" auto / 22rem 1fr;
  min-height: 100dvh;
  background: var(--panel);
  color: var(--ink);
}

.stage { grid-area: stage; position: relative; min-height: 16rem }
.stage canvas { position: absolute; inset: 0; width: 100%; height: 100% }
#branch { touch-action: none; outline-offset: -3px; -webkit-tap-highlight-color: transparent }
#branch.over-control { cursor: pointer }

.heading { grid-area: heading; padding: 1.5rem 1.5rem 0 }
.heading h1 { margin: 0; color: var(--amber); font-size: 1.1rem; font-style: italic; font-weight: 400 }
.heading h2 { margin: 1.25rem 0 0.4rem; font: 700 2rem / 1.15 var(--font-heading) }
.heading p { margin: 0; color: var(--faint) }
.heading small {
  display: block;
  margin-bottom: 0.25rem;
  color: var(--faint);
  font: 600 0.72rem var(--font-sans);
  letter-spacing: 0.1em;
  text-transform: uppercase;
}

.supplies { grid-area: supplies; display: grid; grid-template-columns: repeat(4, 1fr); gap: 0.4rem; margin: 1.25rem 1.5rem 0 }
.supplies div { padding: 0.55rem 0.2rem; border-radius: var(--radius); background: var(--raised); text-align: center }
.supplies dt { color: var(--faint); font-size: 0.75rem; font-weight: 600 }
.supplies dd { margin: 0 }
.supplies b { display: block; font-size: 1.65rem; line-height: 1.2; font-variant-numeric: tabular-nums }
.supplies small { color: var(--faint); font-size: 0.72rem; white-space: nowrap }

.notice { grid-area: notice; align-self: end; margin: 1rem 1.5rem }
.notice p { margin: 0; padding-left: 0.85rem; border-left: 3px solid var(--amber); font-size: 1.05rem }
.notice.refused p { border-color: #ff8468; color: #ffc4b5 }

.controls { grid-area: controls; display: grid; gap: 0.5rem; padding: 0 1.5rem 1rem }
.controls button { justify-content: center; padding-inline: 0.4rem; white-space: nowrap }
.moves { display: grid; grid-template-columns: 1fr 1.45fr 1fr; gap: 0.4rem }
.moves button { min-height: 3.1rem; font-size: 1rem; font-weight: 600 }
.moves button:not(.primary) { border-color: var(--edge); background: var(--raised) }
.tools { display: grid; grid-auto-flow: column; grid-auto-columns: 1fr; gap: 0.4rem }
