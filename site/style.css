@import "stet/look";
@import "./scrolling.css";

@palette { color: #8a2f62; gray: warm }

:root {
  --radius: 10px;
  --font-size: 15px;
  --font-heading: "Iowan Old Style", Charter, "Palatino Linotype", Georgia, "Liberation Serif", serif;
}

h1 { font-size: clamp(1.75rem, 4vw, 2.25rem); line-height: 1.15 }
h2 { font-size: 1.4rem }
h3 { font-size: 1.2rem; line-height: 1.25 }
h1, h2, h3 { font-family: var(--font-heading); letter-spacing: -0.01em }
h1, h2, h3, p, small { overflow-wrap: anywhere }
.flow > section { border-top: 1px solid var(--border); padding-top: 1.25rem }

/* The look cuts these off after one line, but an idea's detail has to be read whole. */
.list small { white-space: normal; overflow: visible }

.mark-yes { --mark: var(--primary); --on-mark: var(--primary-foreground) }
.mark-willing { --mark: #e8b04b; --on-mark: #33230a }
.mark-no { --mark: var(--muted-foreground); --on-mark: var(--background) }

.tiles { display: grid; gap: 1rem; grid-template-columns: repeat(auto-fill, minmax(min(18rem, 100%), 1fr)) }
.tile { display: flex; flex-direction: column; align-items: start; gap: 0.5rem; color: inherit; text-decoration: none }
.tile > * { margin: 0 }
a.tile:hover { border-color: var(--primary); background: var(--muted) }

.sign-in { width: 100%; max-width: 24rem; margin-inline: auto }
.signed-out { visibility: hidden }
.sign-in-again { width: 26rem; border: 0; background: none; box-shadow: none }
.sign-in-again[open] { display: grid; gap: 1rem }
.sign-in-again > .row { order: -1 }
.sign-in-again::backdrop { background: var(--background) }
fieldset[name=code] { display: contents }
