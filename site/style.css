@import "stet/look";
@palette { color: #8fb8ee; gray: cool }

html, body { margin: 0; height: 100%; overflow: hidden; background: #141827; }

/* The world draws its own pointer. */
canvas { position: fixed; inset: 0; width: 100%; height: 100%; max-width: none; touch-action: none; cursor: none; }

footer {
  position: fixed;
  inset: auto 0 0;
  display: grid;
  grid-template-columns: 1fr 1.3fr 1fr;
  align-items: end;
  gap: 0.5rem 1rem;
  padding: 1.5rem 1.25rem 0.75rem;
  font: 15px/1.35 "Iowan Old Style", Palatino, Georgia, serif;
  color: #9fb0d0;
  background: linear-gradient(transparent, rgb(14 17 30 / 0.85) 45%);
  pointer-events: none;
}

footer p { margin: 0; color: inherit; font-size: 0.8rem; }
footer h1 { margin: 0; font: inherit; font-size: 1.1rem; letter-spacing: 0.04em; color: #dfeaff; }
.story { text-align: center; }
footer .caption { font-size: 1.1rem; font-style: italic; color: #ffe2b8; }
.score { word-spacing: 0.25em; }
.switches { justify-self: end; margin-right: 6.5rem; pointer-events: auto; --gap: 0.25rem; }
.switches [aria-pressed="true"] { color: #ffe2b8; background: rgb(255 226 184 / 0.14); }

@media (max-width: 700px) {
  footer { grid-template-columns: 1fr; justify-items: center; text-align: center; }
  .switches { justify-self: start; }
  hgroup { position: fixed; inset: 1.25rem 1rem auto; text-shadow: 0 0 6px #0e111e, 0 0 3px #0e111e; }
}
