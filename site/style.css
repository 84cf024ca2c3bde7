@import "stet/look";
@palette { color: #8fb8ee; gray: cool }

/* Zoomed out, stage.stet's picture of 156 by 112 units is fitted into the window, and the rooms end
   45 units below its middle. The words have to fit in the ground that's left, or else in the sky. */
:root { --ground: calc(50dvh - 45 * min(100vw / 156, 100dvh / 112)); }

html, body { margin: 0; height: 100%; overflow: hidden; background: #141827; }

/* Fingers may scroll, but not magnify the page. The picture takes every touch, so once it filled
   the screen there would be no way back to the buttons. */
* { touch-action: pan-x pan-y; }

/* The world draws its own pointer. */
canvas { position: fixed; inset: 0; width: 100%; height: 100%; max-width: none; touch-action: none; cursor: none; }

footer {
  position: fixed;
  inset: auto 0 0;
  display: grid;
  grid-template-columns: 1fr 1.5fr 1fr;
  align-content: end;
  align-items: end;
  gap: 0.5rem 1rem;
  max-height: calc(var(--ground) - 1px);
  padding: 1.5rem 1.25rem 0.75rem;
  font: 15px/1.35 "Iowan Old Style", Palatino, Georgia, serif;
  color: #9fb0d0;
  background: linear-gradient(transparent, rgb(14 17 30 / 0.85) 45%);
  pointer-events: none;
}

footer p { margin: 0; color: inherit; font-size: 0.8rem; }
footer h1 { margin: 0; font: inherit; font-size: 1.1rem; letter-spacing: 0.04em; color: #dfeaff; }
.story { text-align: center; }
footer .caption { font-size: 1.1rem; font-style: italic; color: #ffe2b8; }
.score { word-spacing: 0.25em; }
.switches { justify-self: end; flex-wrap: nowrap; --gap: 0.25rem; }
.switches button { pointer-events: auto; }
.switches [aria-pressed="true"] { color: #ffe2b8; background: rgb(255 226 184 / 0.14); }
.zoomable-buttons { position: static; margin-left: auto; }

/* With no room for three columns, the title goes in the sky. */
@media (width < 75em) or (height < 51em) {
  footer { grid-template-columns: 1fr; }

  /* The snow mustn't show through the words. */
  hgroup { position: fixed; padding: 0.15rem 0.5rem; background: #0e111e; border-radius: 0.5rem; }

  @media (orientation: portrait) {
    :root { font-size: min(100%, var(--ground) / 10, 100vw / 20); }
    hgroup { inset: 1rem 1rem auto; width: fit-content; margin: auto; padding: 0.4rem 0.75rem; text-align: center; }
    footer { padding-inline: 0.5rem; }
    .switches { justify-self: stretch; }

    @media (width < 24em) {
      .switches > button svg { display: none; }
    }
  }

  /* The ground only has room for the caption and the score, so the buttons go up too. */
  @media (orientation: landscape) {
    :root { font-size: min(100%, var(--ground) / 2.5, 100vw / 40); }
    hgroup { inset: 0.25rem auto auto 0.5rem; max-width: min(45vw, 100vw - 23.5rem); }
    .switches { position: fixed; inset: 0.25rem 0.5rem auto auto; background: rgb(14 17 30 / 0.8); border-radius: 0.5rem; }
    footer { height: 4rem; align-content: center; padding: 0 0.5rem; line-height: 1.2; }
    footer .caption { font-size: min(1.1rem, max(100vw / 52, var(--ground) / 3.6)); }
  }
}

/* While Read is on, the footer becomes a panel, and the canvas has the rest of the window. The
   switches stay where they were. */
.reading { --panel: max(24rem, 28vw); }
.reading canvas { width: calc(100% - var(--panel)); }
.reading hgroup p { display: none; }
.reading h1 { margin-bottom: 0.75rem; text-align: center; }
.reading .switches { order: 1; align-self: end; }

.reading footer {
  inset: 0 0 0 auto;
  display: flex;
  flex-direction: column;
  align-items: stretch;
  gap: 0.35rem;
  width: var(--panel);
  height: auto;
  max-height: none;
  background: #0e111e;
  pointer-events: auto;
}

.reader { display: flex; flex: 1; flex-direction: column; gap: 0.35rem; min-height: 0; margin-inline: -0.75rem; overflow-y: auto; }
.steps { display: flex; align-items: center; justify-content: space-between; padding: 4px; }

/* The card is as tall whatever it says, so that the score keeps still under the pointer. */
.spelling { display: flex; flex: none; flex-direction: column; width: 100%; max-width: 28rem; aspect-ratio: 2.1; margin-inline: auto; }
footer .verdict { margin: auto; font-size: 1rem; color: #dfeaff; }
footer .code { font-size: 0.75rem; line-height: 1.25; text-align: center; }

.spelling svg { color: #ffd27a; fill: none; stroke-linecap: round; }
.fern { flex: none; width: 100%; }
.spelling:has(.question) svg { color: #dcb0ff; }
.fern text { font: 11px sans-serif; text-anchor: middle; fill: #dfeaff; }
.band { fill: #222d4e; }
.band.odd { fill: #161d36; }
.guide { stroke: #56668f; stroke-width: 0.6; }
.standing, .standing path { stroke: currentColor; stroke-width: 1.3; vector-effect: non-scaling-stroke; }
.melted { fill: #58b8ff; }
.lost { stroke: #ff8a7a; stroke-width: 2; }
.awaited { fill: #0e111e; stroke: #9fb0d0; }

.groups { display: grid; flex: 1; grid-template-columns: repeat(5, 1fr); font-size: min(0.72rem, 3.2vw); line-height: 1.15; }
.groups div { display: grid; place-content: center; text-align: center; background: #222d4e; }
.groups div:nth-child(even) { background: #161d36; }
.groups b { font-size: 1.3rem; font-weight: normal; color: #ffe2b8; }

.tally { display: flex; flex-wrap: wrap; justify-content: center; gap: 0 0.5em; margin: 0.25rem 0 0; padding: 0; font-size: 0.75rem; }
.tally li { display: flex; align-items: center; gap: 0.15em; margin: 0; }
.tally svg { width: 1em; height: 1.15em; }

.reader .score {
  display: grid;
  flex: 1 0 3.5rem;
  grid-template-columns: repeat(auto-fill, minmax(12.5em, 1fr));
  align-content: start;
  column-gap: 0.4em;
  margin: 0;
  padding: 4px;
  overflow-y: auto;
  font-size: 0.8rem;
  list-style: none;
  border-top: 1px solid #2c3654;
}

.score li { display: grid; grid-template-columns: 1.7em 1fr 1fr; align-items: center; margin: 0; }
.score button { min-height: 1.75rem; padding: 0 0.2em; color: #dfeaff; white-space: nowrap; border-radius: 0.25rem; }
.score button:hover { background: #1e2742; }
.score button[aria-current="true"] { color: #0e111e; background: #ffe2b8; }

@media (width < 75em) or (height < 51em) {
  .reading hgroup { display: none; }
  .reader { margin-inline: 0; }

  @media (orientation: landscape) {
    .reading footer { padding-top: 3rem; }
    .reading footer .caption { font-size: 1.1rem; }
  }

  @media (orientation: portrait) {
    .reading { --panel: min(30rem, 62dvh); }
    .reading canvas { width: 100%; height: calc(100% - var(--panel)); }
    .reading footer { inset: auto 0 0; width: auto; height: var(--panel); padding-top: 0.5rem; }
    .reading .switches { align-self: stretch; }
  }
}
