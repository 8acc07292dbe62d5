@import "stet/look";
@palette { color: #e0a030; gray: warm }

:root {
  --font-size: 14px;
  --font-heading: "Iowan Old Style", Palatino, Georgia, serif;
  --placard: rgb(28 20 12 / 0.84);
  --cream: #fff4dc;
  --honey: #f5b12e;
}

main { display: grid; grid-template: 1fr auto / 100%; height: 100dvh; }
.scene { position: relative; container-type: size; overflow: hidden; }
canvas { display: block; width: 100%; height: 100%; touch-action: none; }
canvas.carvable { cursor: crosshair; }
.no-gpu { position: fixed; inset: 35% 1rem auto; text-align: center; font-size: 1.3rem; }

/* This box lies exactly over the stage, as scene.camera_for frames it. */
.stage {
  --unit: min(100cqw / 160, 100cqh / 90);
  position: absolute;
  inset: 0;
  margin: auto;
  width: calc(160 * var(--unit));
  height: calc(90 * var(--unit));
  font-size: calc(1.65 * var(--unit));
  font-variant-numeric: tabular-nums;
  line-height: 1.3;
  color: var(--cream);
  pointer-events: none;
}

.stage > * { position: absolute; box-sizing: border-box; }
.stage :is(h1, h2, p) { margin: 0; }

.stage h1 {
  left: 2.5%;
  top: 2.5%;
  width: 24%;
  font-size: 2.3em;
  line-height: 1.05;
  text-shadow: 0 0.05em 0.1em #06200e, 0 0 0.6em #06200e;
}

.narration {
  left: 64%;
  top: 2%;
  translate: -50%;
  width: max-content;
  max-width: 68%;
  padding: 0.4em 1em;
  border-radius: 1.1em;
  background: var(--placard);
  font-size: 1.2em;
  text-align: center;
}

.diary, .left-alone { top: 8%; color: var(--honey); }
.replay { left: 2.5%; top: 11.8%; padding: 0.15em 0.8em; border-radius: 0.8em; background: var(--placard); font-size: 1.1em; font-weight: 600; }
.replay.what-if { background: var(--honey); color: #1c140c; }

.placard {
  display: grid;
  gap: 0.25em;
  padding: 0.45em 0.75em;
  border-radius: 0.7em;
  background: var(--placard);
  pointer-events: auto;
}

.placard header { display: flex; justify-content: space-between; align-items: baseline; }
.placard h2 { font-size: 1.3em; color: var(--faction); }
.placard header strong { font-size: 1.7em; line-height: 1; color: var(--faction); }
.placard.site { left: var(--left); top: 78%; width: 12.3%; translate: -50%; line-height: 1.1; }
.placard.chosen { box-shadow: 0 0 0 0.2em var(--faction), 0 0 2em var(--faction); }
.placard.swarm { --faction: var(--honey); left: 0.8%; top: 78%; width: 31.8%; grid-template: 1fr auto auto / 10em 1fr; column-gap: 0.6em; }
.placard.swarm header { flex-direction: column; justify-content: start; gap: 0.4em; }

.chart { grid-area: 1 / 2 / -1; width: 100%; font-size: 12px; text-anchor: middle; }
.chart text { fill: currentColor; dominant-baseline: central; }
.chart :is(line, polyline) { fill: none; stroke: currentColor; }
.chart :is(.backers, .seconds) line { stroke-width: 0.6; opacity: 0.3; }
.chart .backers { text-anchor: end; }
.chart .unit { opacity: 0.8; }
.chart .support { font-size: 13px; font-weight: 700; }
.chart .support text { stroke: var(--placard); stroke-width: 4; stroke-linejoin: round; paint-order: stroke; }
.chart .support line { stroke-dasharray: 1.5; }
.chart polyline { stroke-width: 1.6; stroke-linejoin: round; }

.inside { min-height: 2.2em; } /* It may take a second line, which mustn't move the controls. */
.invitation { min-height: 4.3em; }
.invitation, .waiting { line-height: 1.05; opacity: 0.8; }
.waiting { font-style: italic; }
.placard > button { min-height: 0; height: 2em; padding: 0; gap: 0.4em; font-size: 0.95em; }

.sliders { display: grid; gap: 0.4rem; }
.sliders label { display: flex; justify-content: space-between; align-items: center; }
.sliders input { width: 72%; }

.gauge { height: 0.5em; border-radius: 0.25em; background: rgb(255 255 255 / 0.16); overflow: hidden; }
.gauge > div { height: 100%; background: var(--faction); }
.passed-over .gauge > div { background: #8c8c8c; }

.toolbar { display: flex; flex-wrap: wrap; align-items: center; gap: 0.5rem 1.5rem; padding: 0.5rem 0.75rem; }
.toolbar > label { display: flex; align-items: center; gap: 0.5rem; white-space: nowrap; }
.toasts { --toasts-inset: 4.5rem 1rem auto auto; }
.quorum { min-width: 5.2em; }

dialog { width: 52rem; max-width: calc(100vw - 2rem); }
dialog:has(.results) { width: 66rem; }
.results { max-height: 55dvh; }
.results table { table-layout: auto; min-width: 0; }
.guide { display: grid; grid-template-columns: auto 1fr; gap: 0.6rem 1rem; }
.guide dt { font-weight: 600; color: var(--honey); }
.guide dd { margin: 0; }

dialog:has(.trials) { width: 84rem; margin-top: 1rem; }
.trial-controls p { margin: 0; }
.trials { display: grid; grid-template-columns: repeat(auto-fill, minmax(min(19rem, 100%), 1fr)); gap: 0.75rem; }
.trial { padding: 0.6rem 0.75rem; border-radius: 0.6rem; background: rgb(0 0 0 / 0.3); font-variant-numeric: tabular-nums; }
.trial.running { min-height: 32.5rem; } /* The buttons below stay put as its piles grow. */
.trial :is(h3, p, dl, dd) { margin: 0; }
.trial header, .outcome p { display: flex; flex-wrap: wrap; align-items: baseline; gap: 0 0.5rem; }
.trial .rules, .outcome .count { margin-inline-start: auto; }
.trial :is(.rules, dt, .offer) { font-size: 12px; opacity: 0.8; }
.trial .figures { display: flex; justify-content: space-between; align-items: end; gap: 0.5rem; margin-block: 0.25rem; }
.figures dd { font-size: 1.4em; font-weight: 600; line-height: 1.1; }
.outcome strong { color: var(--faction); }
.trial svg { display: block; width: calc(100% - 1.25rem); margin-inline: 0.5rem 0.75rem; overflow: visible; }
.outcome svg { background: color-mix(in srgb, var(--faction) 9%, transparent); }
.outcome line { stroke: currentColor; opacity: 0.2; }
.mark { fill: var(--faction); stroke: #17130f; }
.outcome svg:has(.mark) { cursor: pointer; }
.picked { fill: var(--faction); stroke: white; stroke-width: 2; }
.picker { margin-bottom: 0.4rem; }
.picker select { flex: 1 1 13rem; min-width: 0; }
.scale { fill: currentColor; font-size: 12px; text-anchor: middle; opacity: 0.8; }

/* Too wide for the table's cards, and too narrow for its roomy rows. A verdict takes two lines. */
@media (48rem < width < 66rem) {
  .results :is(th, td) { padding-inline: 0.5rem; }
  .results td { padding-block: 0; line-height: 1.2; white-space: normal; }
}

/* An upright tablet has meadow to spare. The placards stay under their trees, and grow down into it. */
@container (aspect-ratio < 1) {
  .placard {
    --room: calc(50cqh - 27 * var(--unit)); /* From the placards' top to just above the toolbar. */
    height: 23em;
    font-size: min(3.1 * var(--unit), var(--room) / 23);
  }

  .placard.site { display: flex; flex-direction: column; gap: 0.6em; padding: 0.5em 0.4em; }
  .placard.site header { flex-direction: column; gap: 0.2em; }
  .placard.swarm { grid-template: auto 1fr auto auto / 100%; gap: 0.6em; padding: 0.5em 0.7em; }
  .chart { grid-area: auto; align-self: center; width: 106%; max-width: none; }
  .inside { min-height: 4.4em; }
  .placard > button { flex: none; flex-direction: column; height: 4.2em; margin-top: auto; gap: 0.2em; line-height: 1.1; white-space: normal; text-wrap: balance; }
}

/* On a small screen the labels would be too small to read, so they go below the picture. */
@media (max-width: 760px), (max-height: 440px) {
  main { display: block; height: auto; }
  .scene { container-type: normal; }
  canvas { height: min(60vw, 75dvh); } /* A swipe on it carves, so leave some room to scroll by. */
  .stage { position: static; display: grid; grid-template-columns: repeat(auto-fit, minmax(10rem, 1fr)); gap: 0.5rem; width: auto; height: auto; padding: 0.75rem; font-size: inherit; }
  .stage.stage > * { position: static; width: auto; max-width: none; translate: none; }
  .stage > :not(.site) { grid-column: 1 / -1; }
  .stage h1 { font-size: 1.5em; text-shadow: none; }
  .narration { min-height: 3.9em; padding: 0; background: none; font-size: 1em; text-align: start; }
  .replay { justify-self: start; background: rgb(255 244 220 / 0.16); }
  .left-alone { min-height: 0; }
  .placard { background: rgb(255 244 220 / 0.08); align-content: start; }
  .placard.swarm { grid-template: none; }
  .placard.swarm header { flex-direction: row; justify-content: space-between; }
  .reshape { scroll-margin-top: 13rem; }
  .chart { grid-area: auto; max-height: 13rem; }
  .toasts { --toasts-inset: auto 1rem 1rem auto; } /* Keep them off the stage, and off a trial's buttons. */
}

/* An upright phone has room to keep them off the toolbar too. */
@media (max-width: 760px) and (orientation: portrait) {
  main:not(:has(.trials)) .toasts { --toasts-inset: auto 1rem 13rem auto; }
}
