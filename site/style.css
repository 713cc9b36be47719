@import "stet/look";
@import "./styles/lines.css";

@palette { color: #00794a; gray: neutral }

:root { --font-size: 15px; --blocked: #d21f26; --idle: #a3a8ad; --forecast: #4a4fb5 }

@media screen and (prefers-color-scheme: dark) {
  :root { --blocked: #ff6b6b; --idle: #666c72; --forecast: #aeb2ff }
}

main.flow section { padding-top: 0; border-top: 0 }
main.flow section h2 { font-size: 1.25rem }
:is(.hero, .closure, .line-card, .problem, .line-header > div) > * { margin-block: 0 }

.account { margin-inline-start: auto }

/* A stop's name can be one word that's wider than a phone. */
main :is(h1, h2), .line-card, .trip, .stranded, .my-stops strong { overflow-wrap: anywhere }

/* A passenger has only one place to go, and the app's name already leads there. */
.shell > header > nav:not(:has(a + a)) { display: none }

/* It stays in sight while the page is scrolled, since everything under it may be wrong. */
.out-of-date { position: sticky; top: 0; z-index: 20; background: #f2c230; color: #1c1600; font-weight: 600 }
.out-of-date p { max-width: none; margin: 0; padding: 0.6rem 1rem; text-align: center }
.out-of-date button { margin-inline-start: 0.75rem }

.hero {
  position: relative;
  padding: clamp(1.25rem, 4vw, 2.5rem);
  border-bottom: 0.5rem solid #f6e7b4;
  border-radius: calc(var(--radius) * 1.5);
  background: #00603b;
}
.hero > svg { position: absolute; inset: auto 3rem 0 auto; width: 10rem; height: 10rem; color: #f6e7b4; stroke-width: 1 }
.hero > p { margin-top: 0.4rem; color: #d7efe3 }
.hero h1 { color: #fff; font-size: clamp(1.5rem, 4vw, 2.4rem); line-height: 1.15 }
.hero input { width: 100%; margin-top: 1.25rem; max-width: 30rem; height: 3rem; background: var(--background); font-size: 1.1rem }
.hero.disrupted { border-color: #8a4500; background: #ffab40 }
.hero.disrupted > :is(h1, p, svg) { color: #2b1600 }
.hero.disrupted > svg { bottom: 1rem }
@media (max-width: 60rem) { .hero > svg { display: none } }

/* A stop */

.stop-option { display: flex; flex: 1; gap: 1rem; align-items: center; justify-content: space-between }
.stop-option .line-badges { justify-content: end; font-size: 0.8rem }
.stop-tools { flex: 0 1 26rem; flex-wrap: nowrap; min-width: 0 }
.stop-tools > input { flex: 1; min-width: 0 }
.save[aria-pressed=true] svg { color: #b98900; fill: #f2c230 }
.my-stops { display: grid; gap: 1rem; grid-template-columns: repeat(auto-fill, minmax(min(18rem, 100%), 1fr)) }
.my-stops > a { display: flex; flex-wrap: wrap; gap: 0.4rem; align-content: start; justify-content: space-between; color: inherit; text-decoration: none }
.my-stops > a > * { margin: 0 }
.my-stops .line-badges { font-size: 0.8rem }
.my-stops small { flex-basis: 100% }
.verdict { max-width: none; font-size: 1.05rem; font-weight: 600 }
.trip-finder { --gap: 0px }
.trip-finder > .row { --gap: 0.75rem; flex-wrap: nowrap }
.trip-finder input { flex: 1; max-width: 30rem }
.trip h2 { margin-block: 1rem 0 }
.trip ol { display: grid; gap: 0.6rem; margin: 0.75rem 0 0; padding: 0 }
.trip li { display: flex; gap: 0.75rem; align-items: center; margin: 0 }
.trip small { display: block; color: var(--muted-foreground) }
.rides { display: grid; gap: 0.5rem; grid-template-columns: repeat(auto-fit, minmax(min(16rem, 100%), 1fr)) }
.ride {
  display: grid;
  grid-template-columns: auto 1fr;
  gap: 0 0.6rem;
  align-content: start;
  padding: 0.75rem;
  border-radius: var(--radius);
  background: var(--muted);
}
.ride > svg { grid-row: span 3; margin-top: 0.15rem; color: var(--muted-foreground) }
.ride > :not(svg) { grid-column: 2 }
.ride strong { font-size: 1.1rem }

/* Problems */

.closures { display: grid; gap: 1rem; grid-template-columns: repeat(auto-fit, minmax(min(20rem, 100%), 1fr)) }
.closure { display: grid; gap: 0.75rem; align-content: start; border-inline-start: 4px solid var(--blocked) }
.closure > header { display: flex; flex-wrap: wrap; gap: 0.5rem; align-items: center }
.closure > header > svg { color: var(--blocked) }
.closure.coming { border-inline-start-color: var(--forecast) }
.closure.coming > header > svg { color: var(--forecast) }
.closure h3 { flex: 1; overflow-wrap: anywhere; min-width: 10rem }
.closure > :nth-child(n + 3):not(.shared-rails, .forecast-link) { padding-top: 0.75rem; border-top: 1px solid var(--border) }
.problem { display: grid; gap: 0.125rem; overflow-wrap: anywhere }
.problem small { color: var(--muted-foreground) }
.stretches { display: flex; flex-basis: 100%; flex-wrap: wrap; gap: 0.25rem; margin: 0; padding: 0; list-style: none; font-size: 0.9rem }
.stretches > li { margin: 0; padding: 0.1rem 0.5rem; border: 1px solid var(--border); border-radius: var(--radius); overflow-wrap: anywhere }
.stranded { display: flex; flex-wrap: wrap; gap: 0.25rem 1rem }

/* Looking ahead */

.forecast-bar {
  position: sticky;
  top: 3.75rem; /* under the app's own bar */
  z-index: 5;
  display: flex;
  gap: 0.75rem;
  align-items: center;
  padding: 0.6rem 1rem;
  border-radius: var(--radius);
  background: #3a3f9e;
  color: #fff;
}
.forecast-bar > :not(p) { flex: none }
.forecast-bar p { flex: 1; max-width: none; margin: 0 }
.forecast-bar strong { margin-inline-end: 0.5rem }
.forecast-link { justify-self: start }
.look-ahead > label { flex: 0 1 15rem }
.look-ahead > button { align-self: end }

/* The control desk */

.report { display: grid; gap: 0.25rem }
.pick-track { position: absolute; inset: 0 0.4rem; z-index: 3; width: auto; min-height: 0; border-radius: 0.5rem; cursor: pointer }
.pick-track:is(:hover, :focus-visible) {
  background: color-mix(in srgb, var(--blocked) 25%, transparent);
  box-shadow: inset 0 0 0 2px var(--blocked);
}
.shared-rails { overflow-wrap: anywhere }
.report-dialog { width: 40rem }

/* The buttons stay in sight under a long preview. The shadow covers the dialog's padding. */
.report-dialog footer:last-child { position: sticky; bottom: 0; background: var(--popover); box-shadow: 0 2rem 0 var(--popover) }
.field-pair { display: grid; gap: 0.75rem 1rem; align-items: end; grid-template-columns: repeat(auto-fit, minmax(min(15rem, 100%), 1fr)) }
.stretch-boxes { display: grid; gap: 0.5rem; overflow-wrap: anywhere }
.stretch-boxes > label { font-weight: 700 }
.stretch-boxes .row { --gap: 0 0.75rem }
.place-fields { grid-template-columns: repeat(auto-fit, minmax(min(11rem, 100%), 1fr)) }
.chosen > li { display: flex; gap: 0.25rem; align-items: center; padding-block: 0; padding-inline-end: 0 }
.add-more, .estimates { --gap: 0.375rem }
.impact { display: grid; gap: 0.5rem; padding: 0.75rem 1rem; border-radius: var(--radius); background: var(--muted) }
.impact p { display: flex; gap: 0.6rem; align-items: baseline; margin: 0 }

/* A line's editor */

form:has(> .plan-heading) { max-width: none }
.plan-heading { display: grid; grid-template-columns: 7rem 1fr; gap: 1.5rem }
.swatches { display: flex; flex-flow: row wrap; gap: 0.5rem }
.swatches input { appearance: none; width: 2rem; height: 2rem; margin: 0; border: 0; border-radius: 0.5rem; background: var(--line) }
.swatches input:checked { box-shadow: 0 0 0 2px var(--background), 0 0 0 4px var(--foreground) }
.planned-stop { display: flex; flex: 1; gap: 0.75rem; align-items: center; min-width: 0 }
.planned-stop > .dot { flex: none; margin-inline: calc(9px - var(--size) / 2) }
.planned-stop > div { display: flex; flex: 1; flex-wrap: wrap; gap: 0 0.75rem; align-items: baseline; overflow-wrap: anywhere }
.planned-stop > label { flex: none; margin: 0 }
.add-stops { display: flex; gap: 0.5rem }
.add-stops > input { flex: 1 }

/* Signing in */

.sign-in { width: 100%; max-width: 24rem; margin-inline: auto }
.signed-out { visibility: hidden }
.sign-in-again { width: 26rem; border: 0; background: none; box-shadow: none }
.sign-in-again[open] { display: grid; gap: 1rem }
.sign-in-again > .row { order: -1 }
.sign-in-again::backdrop { background: var(--background) }
fieldset[name=code] { display: contents }
