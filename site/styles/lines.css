/* The drawings of lines. No color is red, which is kept for blockages. */

.line-blue { --line: #1668c9 }
.line-green { --line: #1d7f3b }
.line-pink { --line: #bb2d8b }
.line-purple { --line: #7444c4 }
.line-orange { --line: #b85c00 }
.line-teal { --line: #007d87 }
.line-brown { --line: #7d5232 }
.line-olive { --line: #6b7300 }
.line-navy { --line: #283a86 }
.line-slate { --line: #4b5866 }

@media screen and (prefers-color-scheme: dark) {
  .line-blue { --line: #6fb0ff }
  .line-green { --line: #5fcf80 }
  .line-pink { --line: #f58ccf }
  .line-purple { --line: #b69aff }
  .line-orange { --line: #ffab52 }
  .line-teal { --line: #4fd0d9 }
  .line-brown { --line: #d1a480 }
  .line-olive { --line: #c0ca4a }
  .line-navy { --line: #9ba9ee }
  .line-slate { --line: #aebac7 }
}

.line-badges { display: inline-flex; flex-wrap: wrap; gap: 0.25rem }
.line-badge {
  display: inline-grid;
  flex: none;
  place-items: center;
  min-width: 1.75em;
  height: 1.75em;
  padding-inline: 0.3em;
  border-radius: 0.45em;
  background: var(--line);
  color: var(--card);
  font-weight: 700;
  line-height: 1;
}
.line-badge.stopped {
  background: none;
  box-shadow: inset 0 0 0 1.5px var(--idle);
  color: var(--muted-foreground);
  text-decoration: line-through;
}

.line-card { display: grid; gap: 0.5rem; grid-template-columns: minmax(0, 1fr) }
.line-header { display: flex; flex-wrap: wrap; gap: 0.5rem 0.75rem; align-items: center }
.line-header > .line-badge { font-size: 1.25rem }
.line-header > div { flex: 1 1 12rem }
.line-header h3 a { color: inherit; text-decoration: none }
.line-header h3 a:hover { text-decoration: underline }
.line-header .running { color: var(--muted-foreground) }

/* Stops and track, in whichever direction the line is drawn */

.dot {
  --size: 12px;
  z-index: 1;
  display: block;
  width: var(--size);
  height: var(--size);
  border: 3px solid var(--line);
  border-radius: 50%;
  background: var(--card);
}
.turn > .dot { --size: 18px; border-width: 4px; border-radius: 5px }
.section-end > .dot { background: var(--line) }
.unserved > .dot { border-color: var(--idle) }
.section-end > .name { font-weight: 700 }
.unserved > .name { color: var(--muted-foreground); font-style: italic }

.track { --along: 90deg; display: grid; place-content: center; height: 6px; background: var(--line) }
.track.unused { background: repeating-linear-gradient(var(--along), var(--idle) 0 3px, transparent 3px 7px) }
.track.blocked { background: var(--blocked) }
.barrier {
  z-index: 2;
  display: grid;
  place-items: center;
  width: 20px;
  height: 20px;
  border-radius: 50%;
  background: var(--blocked);
  box-shadow: 0 0 0 2px var(--card);
  color: var(--card);
}
.barrier svg { width: 70%; height: 70%; stroke-width: 4 }

.legend { display: flex; flex-wrap: wrap; gap: 0.5rem 1.25rem; padding: 0; color: var(--muted-foreground); font-size: 0.85rem }
.legend li { display: flex; gap: 0.4rem; align-items: center; margin: 0 }
.legend .track { width: 2rem }

/* A strip runs from left to right. Each stop is at the left edge of its item. */

.strip-frame { overflow-x: auto }
.strip { display: flex; margin: 0; padding: 5.5rem 6rem 0.25rem 1rem; list-style: none }
.strip > li { position: relative; flex: 1 0 1.75rem; height: 2rem; margin: 0 }
.strip > li:last-child { flex: none }
.strip .dot { position: absolute; top: 50%; left: 0; translate: -50% -50% }
.strip .track { position: absolute; inset: 0; margin-block: auto }
.strip .name {
  position: absolute;
  bottom: 1.45rem;
  left: 0.25rem;
  max-width: 8.5rem;
  overflow: hidden;
  font-size: 0.8rem;
  white-space: nowrap;
  text-overflow: ellipsis;
  rotate: -38deg;
  transform-origin: 0 50%;
}
:where(.strip .name) { color: inherit; text-decoration: none }
.strip .name:hover { text-decoration: underline }
.strip { --faded: color-mix(in srgb, var(--line) 35%, var(--card)) }
.strip .out-of-reach { --line: var(--faded) }
.strip [aria-current] > .dot { outline: 3px solid var(--foreground); outline-offset: 2px }
.strip [aria-current] > .name { bottom: 1.7rem; font-weight: 700 }

/* A phone has no room for the names, which are in the words beside the strip. */
@media (max-width: 44rem) {
  .line-header > div { flex-basis: 7rem }
  .line-header:has(.running) > .badge { display: none }
  .strip { padding: 0 0.75rem }
  .strip > li { flex-basis: 0.6rem }
  .strip .name { display: none }
  .strip .dot { --size: 8px; border-width: 2px }
  .strip .turn > .dot { --size: 12px; border-width: 3px; border-radius: 3px }
  .strip [aria-current] > .dot { outline: 0 }
  .strip [aria-current]::after { content: "▲"; position: absolute; top: 1.4rem; translate: -50%; font-size: 0.7rem; line-height: 1 }
  .strip:has([aria-current]) { padding-bottom: 0.25rem }
  .strip .track { height: 4px }
  .strip .barrier { width: 14px; height: 14px }
}

/* A ladder runs from top to bottom. Each stop's track reaches down to the next one's dot. */

.ladder { list-style: none }
.ladder > li {
  position: relative;
  display: flex;
  flex-wrap: wrap;
  gap: 0.4rem 0.6rem;
  align-items: center;
  margin: 0;
  padding: 0 0 1rem 2.25rem;
  line-height: 1.5rem;
}
.ladder > li:last-child { padding-bottom: 0 }
.ladder .dot { position: absolute; top: 0.75rem; left: 0.75rem; translate: -50% -50% }
.ladder .track { --along: 180deg; position: absolute; top: 0.75rem; left: calc(0.75rem - 3px); width: 6px; height: 100% }
:where(.ladder .name) { color: inherit; text-decoration: none; overflow-wrap: anywhere }
.ladder .name:hover { text-decoration: underline }
.ladder .line-badges { margin-inline-start: auto; font-size: 0.75rem }
.ladder .problem > :is(.stretches, .line-badges) { margin: 0.25rem 0 0 }
.ladder .problem {
  flex-basis: 100%;
  padding: 0.6rem 0.8rem;
  border-radius: var(--radius);
  background: color-mix(in srgb, var(--blocked) 9%, transparent);
}
