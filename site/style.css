@import "stet/look";

@palette { color: #f0a03c }

:root {
  --radius: 10px;
  --font-heading: "Iowan Old Style", "Palatino Linotype", Palatino, Georgia, serif;
  --panel: #0c1f1a;
  --raised: #16322a;
  --edge: #2a4d40;
  --ink: #eef3e2;
  --faint: #a3bba9;
  --amber: #f5ad4e;
}

body { background: var(--panel) }

/* The stage fills the window, with a panel down its side. */
.game {
  display: grid;
  grid-template:
    "heading stage" auto
    "supplies stage" auto
    "notice stage" 1fr
    "controls stage" auto
    "menu stage" auto / 22rem 1fr;
  min-height: 100dvh;
  background: var(--panel);
  color: var(--ink);
}

.stage { grid-area: stage; position: relative; min-height: 16rem }
.stage canvas { position: absolute; inset: 0; width: 100%; height: 100% }

.heading { grid-area: heading; padding: 1.5rem 1.5rem 0 }
.heading h1 { margin: 0; color: var(--amber); font-size: 1.1rem; font-style: italic; font-weight: 400 }
.heading h2 { margin: 1.25rem 0 0.4rem; font: 700 2rem / 1.15 var(--font-heading) }
.heading p { margin: 0; color: var(--faint) }
.heading small {
  display: block;
  margin-bottom: 0.25rem;
  color: var(--faint);
  font: 600 0.72rem var(--font-sans);
  letter-spacing: 0.1em;
  text-transform: uppercase;
}
