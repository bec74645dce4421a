@import "stet/look";

@palette { color: #8f9bf5; gray: cool }

:root {
  --font-heading: "Chalkboard SE", "Segoe Print", "Comic Neue", ui-rounded, var(--font-sans);
  --chalk: #eef0f6;
  --slate: rgb(16 19 26 / 0.82);

  /* The size of each corner button, which the heading and the card make room for. */
  --button: 2rem;
}
@media (pointer: coarse) {
  :root { --button: 2.75rem; }
}

html, body { margin: 0; height: 100%; overflow: hidden; background: #10131a; }
canvas { position: fixed; inset: 0; width: 100%; height: 100%; max-width: none; touch-action: none; cursor: crosshair; }

/* These match the middle chalk of each rule in colors.stet. */
.rule-hide { --tint: #ff9248; }
.rule-midway { --tint: #35e0cf; }
.rule-triangle { --tint: #c4ee5c; }
.rule-chase { --tint: #dd6bff; }
.rule-wander { --tint: #a5a3fa; }

/* This keeps the words readable when the crowd is under them. */
main::after { content: ""; position: fixed; inset: 0 0 auto; height: 4rem; background: linear-gradient(#10131ae6, transparent); pointer-events: none; }

main > header {
  position: fixed; z-index: 1; top: 0.7rem; left: 1.1rem; right: calc(2 * var(--button) + 1.6rem);
  display: flex; flex-wrap: wrap; align-items: baseline; gap: 0 1.2rem;
  color: var(--chalk); text-shadow: 0 0 6px #10131a, 0 0 2px #10131a; pointer-events: none;
}
h1 { margin: 0; font-size: 1.25rem; }
main > header p { margin: 0; }
.hint { color: #b9bfce; }

main > footer {
  position: fixed; bottom: 0.7rem; left: 0.5rem; right: 0.5rem;
  display: flex; justify-content: center; pointer-events: none;
}
.tools {
  display: flex; gap: 0.25rem; min-width: 0; padding: 0.3rem;
  border-radius: 0.9rem; background: var(--slate); pointer-events: auto;
}
.tool {
  position: relative; display: grid; grid-template-columns: auto 1fr; align-items: center; gap: 0 0.6rem;
  flex: 0 1 auto; width: 9rem; min-width: 0; padding: 0.4rem 0.7rem 0.5rem; overflow: hidden;
  border-radius: 0.65rem; color: var(--chalk); font-weight: 600; line-height: 1.2; text-align: start;
}
.tool:hover { background: rgb(255 255 255 / 0.07); }
.tool[aria-pressed="true"] { background: color-mix(in srgb, var(--tint) 16%, transparent); box-shadow: inset 0 0 0 1.5px var(--tint); }
.tool > svg { grid-row: span 2; width: 2.7rem; height: 1.6rem; color: var(--tint); }
.tool small { color: #a3aabb; font-weight: 400; font-variant-numeric: tabular-nums; }
.diagram path, .diagram circle { fill: none; stroke: currentColor; stroke-width: 1.6; stroke-linecap: round; }
.diagram path:not(.ribbon) { stroke-dasharray: 0.1 3.2; }
.diagram .me { fill: currentColor; }
.share { position: absolute; left: 0; bottom: 0; height: 3px; background: var(--tint); transition: width 0.2s linear; }

.pick { --tint: #ffd34d; width: 7.5rem; margin-left: 0.6rem; }
.line { --tint: var(--chalk); width: 7.5rem; }
.pick > svg, .line > svg { width: 1.6rem; }

.corner { position: fixed; z-index: 1; top: 0.5rem; right: 0.5rem; display: flex; gap: 0.25rem; }
.corner button { width: var(--button); height: var(--button); min-width: 0; min-height: 0; }
.zoom { position: fixed; right: 0; bottom: 4.6rem; }

.player-card {
  display: flex; flex-wrap: wrap; align-items: baseline; gap: 0 0.7rem; position: relative;
  padding: 0.15rem max(2.2rem, var(--button) - 0.25rem) 0.15rem 0.8rem; border-radius: 0.7rem; background: var(--slate); pointer-events: auto;
}
.player-card h2 { margin: 0; font-size: 1rem; }
.player-card h2 small { color: #a3aabb; font: 400 0.8rem var(--font-sans); }
/* It's about as low as the name, so that the card hides little ground, but takes a tap just outside. */
.give { position: relative; min-height: 1.25rem; padding: 0 0.55rem; font-size: 0.8rem; line-height: 1; text-shadow: none; }
.give::after { content: ""; position: absolute; inset: -0.35rem 0; }
.let-go { position: absolute; top: 0; right: 0.1rem; }
.secret, .handovers { color: var(--tint); }
.dependents { color: #ffd34d; }
.ribbon-news { color: #ff8f98; }

/* These keep clear of the tools and the zoom buttons. */
.toasts { --toasts-inset: auto 1rem 8rem auto; }
/* In a low window a pile of them would reach the card's buttons, so only the newest shows. */
@media (max-height: 28rem) {
  main:has(.player-card) .toast:not(:first-child) { display: none; }
}

dialog h2:focus { outline: none; }

#words { padding: 0; border: 0; overflow: visible; background: none; box-shadow: none; animation: none; pointer-events: none; }
.bubble {
  width: max-content; max-width: 15rem; margin: 0; padding: 0.4rem 0.9rem;
  border-radius: 1rem; background: var(--tint); color: #15121c;
  font: 700 1.05rem/1.25 var(--font-heading); text-align: center;
  animation: pop 0.15s ease-out;
}
@keyframes pop { from { scale: 0.6; opacity: 0; } }

/* The card stays beside the heading as its words grow, so its button doesn't move. */
@media (width > 60rem) {
  .player-card { flex: 1 1 0; max-width: max-content; }
}
@media (max-width: 60rem) {
  h1 { font-size: 1.05rem; }
  main > header p { font-size: 0.8rem; }
  /* The card can be as wide as the window, so it stays below the row of the heading and the corner. */
  main { --top-row: max(2.375rem, var(--button) + 0.125rem); }
  .corner { top: calc((var(--top-row) - var(--button)) / 2); }
  h1:has(+ .player-card) { width: 100%; min-height: calc(var(--top-row) - 0.7rem); }
  .player-card { margin: 0 calc(-2 * var(--button) - 1rem) 0 -0.5rem; }
  .tools { gap: 0; }
  .tool { grid-template-columns: 1fr; justify-items: center; width: 5rem; margin: 0; padding: 0.25rem 0 0.35rem; font-size: 0.75rem; }
  .tool > svg { width: 2.1rem; height: 1.25rem; }
}
@media (max-width: 28rem) {
  .tool small { font-size: 0.68rem; }
}
