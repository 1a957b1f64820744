@import "stet/look";

@palette { color: #3f6b35; gray: warm }

:root {
  --font-heading: Georgia, "Liberation Serif", serif;
  --font-size: 14.5px;
  --paper: #f4ecd9;
  --leaf-paper: #fffaee;
  --ink: #33271a;
  --faded-ink: #6b5c45;
  --rule: #ddcfae;
  --apple-red: #b02e24;

  /* The picture is as wide as the window's height allows, so that a whole turn needs no scrolling. */
  --picture-width: max(47rem, (100dvh - 11.6rem) * 4 / 3);
}

:root, body { background: var(--paper) }
h1, h2, h3, h4, p { margin: 0 }
h1, h2, h3 { font-family: var(--font-heading) }

/* How well a tip is fed, wherever that's shown. */
[data-health] { --health-fill: #f3eee3; --health-ink: #5f5140 }
[data-health="fruiting"] { --health-fill: #d9f0bf; --health-ink: #28561b }
[data-health="hungry"] { --health-fill: #ffe6a3; --health-ink: #754a00 }
[data-health="starving"] { --health-fill: #ffd2c9; --health-ink: #9a2015 }

.page { display: grid; gap: 0.6rem; max-width: calc(var(--picture-width) + 27.5rem); margin: auto; padding: 0.6rem 1.25rem 1rem; background: none; color: var(--ink); outline: none }

.masthead { display: flex; flex-wrap: wrap; align-items: center; gap: 0.25rem 2rem }
.masthead h1 { font-size: 1.7rem; font-weight: 400; letter-spacing: 0 }
.masthead > button { margin-left: auto }
.masthead em { color: var(--apple-red) }

.yard {
  display: grid;
  grid-template-columns: minmax(0, 1fr) 24rem;
  gap: 0.6rem 1rem;
  outline: none;
}

.scene { border-radius: 10px; overflow: hidden; box-shadow: 0 0 0 1px var(--rule) }

/* The view jumps to a branch that the keyboard reaches, so that the window can scroll to where it ends up. */
.scene:has(.marker:focus-visible) div { transition: none }

.picture { display: block; width: 100% }
.backyard * { transition: fill 0.9s }
.canopy, .blossom, .fruit { animation: appear 0.8s ease-out }
.canopy g { transition: fill 0.9s }

.snow { animation: fall 7s linear infinite }

@keyframes fall { to { transform: translateY(160px) } }
@keyframes appear { from { opacity: 0 } }

.notebook {
  grid-area: 1 / 2 / 3;
  contain: size;
  display: flex;
  flex-direction: column;
  border-radius: 10px;
  background: var(--leaf-paper);
  box-shadow: 0 0 0 1px var(--rule);
}

.notebook > header { display: grid; gap: 0.2rem; padding: 0.85rem 1rem 0.7rem; border-bottom: 3px double var(--rule) }
.notebook > footer > * { flex: auto }
.notebook > footer { display: flex; flex-wrap: wrap; gap: 0.5rem; padding: 0.7rem 1rem 0.85rem; border-top: 1px solid var(--rule) }
.notebook button:not([class]) { background: #efe3c6 }
.notebook button:not([class]):hover:enabled { background: #e6d6ae }
.notebook h2 { font-size: 1.45rem; font-weight: 400 }
.notebook h2 small { color: var(--faded-ink); font-size: 0.95rem }
.notebook h3 { font-size: 1.15rem }
.notebook h4 { color: var(--faded-ink); font: 700 0.72rem var(--font-sans); letter-spacing: 0.07em; text-transform: uppercase }
.weather { color: var(--faded-ink) }

.leaf { flex: 1; display: grid; align-content: start; gap: 0.9rem; padding: 0.8rem 1rem; overflow-y: auto; outline: none }
.leaf[tabindex="0"]:focus-visible { outline: 2px solid var(--ink); outline-offset: -4px }

.passing { margin-top: 4rem; color: var(--faded-ink); font: italic 1.2rem var(--font-heading); text-align: center }

.note-card { display: grid; align-content: start; gap: 0.6rem; height: max-content }
.note-card > header { display: flex; align-items: center; justify-content: space-between }
#card-heading, #card-buttons { scroll-margin-bottom: 0.4rem }

/* The browser would otherwise scroll to make up for what a tick or a bridge changes out of sight. */
.yard:has(.note-card) { overflow-anchor: none }

/* A tooltip often covers the next branch, which still has to get its click. */
.tooltip-box { pointer-events: none }

.apple { width: 2.4rem; height: 2.5rem; flex: none }
.wish { color: var(--apple-red) }
.wish svg { fill: currentColor }

@media (max-width: 56rem) {
  .page { padding-inline: 0.6rem }
  .masthead h1 { font-size: 1.4rem }
  .yard { grid-template-columns: minmax(0, 1fr) }
  .notebook { grid-area: 2 / 1; contain: none }
}

/* On a phone the tree stays in view while the notebook scrolls under it, if that leaves room for a branch's heading and buttons. */
@media (max-width: 36rem) and (max-aspect-ratio: 4/5) and (min-height: 30rem) {
  html { scroll-padding-top: 76vw }
  .scene { position: sticky; top: 0; z-index: 2; margin-inline: -0.6rem; border-radius: 0 }
}

@media (prefers-reduced-motion: reduce) {
  .page * { animation: none !important; transition: none !important }
}
