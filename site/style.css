@import "stet/look";

/* The blue of a goalball. The build works out the page's other colors from it. */
@palette { color: #1740b5; gray: cool }

/* Many readers have low vision, so the text is large, none of it is faint, and the focus is bold. */
:root {
  --font-size: 1.125rem;
  --spacing: 4.5px;
  --muted-foreground: light-dark(#3b4254, #c9cfdc);
  --border: light-dark(#c5cad6, #474e5e);
}
:focus-visible { outline: 3px solid var(--foreground); outline-offset: 2px }
main button:not(.primary, .danger, .ghost, .link, .plain, [class*=handle], th *), .button:not(.ghost) { border: 1px solid var(--input) }
h1:focus-visible, main:focus-visible { outline: none }

.skip-link { position: absolute; z-index: 100; padding: .75rem 1rem; background: var(--background) }
.skip-link:not(:focus) { translate: 0 -200% }

.sign-in { width: 100%; max-width: 28rem; margin-inline: auto }
.signed-out { visibility: hidden }
.sign-in-again { width: 30rem; border: 0; background: none; box-shadow: none }
.sign-in-again[open] { display: grid; gap: 1rem }
.sign-in-again > .row { order: -1 }
.sign-in-again::backdrop { background: var(--background) }
fieldset[name=code] { display: contents }
.inline-form > div { flex: 1 1 12rem; max-width: 28rem }
.inline-form > label { flex: 1 0 7rem; max-width: 10rem }
.inline-form > button { align-self: end }

/* A bar that stays put would cover much of a magnified screen. */
.shell > header { position: relative }

.sections { display: flex; flex-wrap: wrap; gap: .25rem; border-bottom: 2px solid var(--border) }
.sections a {
  display: flex; align-items: center; gap: .4rem; padding: .6rem .9rem; margin-bottom: -2px;
  border-bottom: 4px solid transparent; color: inherit; font-weight: 600; text-decoration: none;
}
.sections a:hover { background: var(--muted) }
.sections a[aria-current] { border-color: var(--primary-text); color: var(--primary-text) }

.card footer > p:empty { position: absolute }
.fields { display: grid; grid-template-columns: repeat(auto-fit, minmax(9rem, 1fr)); gap: 1rem }
.rounds, .tournaments, .tiles {
  display: grid; grid-template-columns: repeat(auto-fill, minmax(min(26rem, 100%), 1fr)); gap: 1.25rem;
  padding: 0; list-style: none;
}
.card.stack { align-content: start; --gap: .75rem }
form.card { max-width: none }
form.short-form { max-width: 30rem }
.teams li { flex-wrap: nowrap; gap: .25rem }
.teams li > div { min-width: 0; overflow-wrap: anywhere }
.columns { align-items: start; --gap: 1.5rem }
.leaders, .result, .medals p { font-size: 1.15rem; font-weight: 600 }

.games div > a { color: inherit }
.games .played div > a { font-weight: 650 }
.scoreboard {
  padding: 1.75rem 1rem; border-radius: var(--radius); text-align: center; overflow-wrap: anywhere;
  background: var(--primary); color: var(--primary-foreground);
  font-size: clamp(1.5rem, 4vw, 2.5rem); font-weight: 700; line-height: 1.2;
}
.scoreboard.unplayed { background: var(--secondary); color: inherit }
.goals { align-items: end }
.goals input { height: auto; font-size: 2rem; font-weight: 700; text-align: center }

.with-aside { display: grid; gap: 1.5rem; align-items: start; grid-template-columns: minmax(0, 1fr) }
@media (min-width: 62em) {
  .with-aside { grid-template-columns: minmax(0, 7fr) minmax(0, 4fr) }
  .with-aside.aside-first { grid-template-columns: minmax(0, 4fr) minmax(0, 7fr) }
}
main h2 { font-size: 1.5rem }
.card h2, .card h3 { font-size: 1.2rem }
.steps { display: grid; gap: .5rem; margin: 0; padding-inline-start: 1.6em; list-style: decimal }
.steps li::marker { color: var(--primary-text); font-weight: 700 }

/* Each team is a rung, and the reason hangs on the line that joins it to the next. */
.ladder { margin: 0; padding: 0; list-style: none }
.rung {
  display: flex; align-items: center; gap: 1rem; padding: .7rem 1.1rem .7rem .7rem;
  border: 1px solid var(--border); border-radius: var(--radius); background: var(--card);
}
.place {
  display: grid; place-content: center; flex: none; width: 3.5rem; height: 3.5rem; border-radius: 50%;
  background: var(--primary); color: var(--primary-foreground);
  font-size: 1.15rem; font-weight: 700; line-height: 1; text-align: center;
}
.lots .place { border: 2px dashed; background: var(--warning-soft); color: var(--warning); font-size: .95rem }
.team { display: flex; flex: 1; flex-wrap: wrap; align-items: center; gap: .1rem .75rem; min-width: 0 }
.team h3 { flex-basis: 100%; margin: 0; font-size: 1.35rem; overflow-wrap: anywhere }
.team .badge { height: auto; max-width: 100%; white-space: normal }
.record { color: var(--muted-foreground) }
.points { flex: none }
.points strong { font-size: 1.9rem; font-variant-numeric: tabular-nums }
.reason {
  margin: 0; margin-inline-start: 2.35rem; padding: .7rem 0; padding-inline-start: 2.7rem;
  border-inline-start: 3px solid var(--primary-text);
}
.medals { display: flex; flex-wrap: wrap; gap: 1rem }
.medals:empty { position: absolute }
.medals p { flex: 1 1 14rem; max-width: none; margin: 0; border-color: var(--primary-text) }
.knockout, .medals, .pairings { overflow-wrap: anywhere }
.later-pool { margin-top: 3rem; padding-top: 1.5rem; border-top: 4px solid var(--primary-text) }
.pairings header { justify-content: space-between }
.order-list .sortable-news { display: none }
.tiebreak-order small { display: block; color: var(--muted-foreground) }

/* A trial has its own color and square places, so that it can't be taken for the official table. */
.trial, .trial-notice { @palette { color: #7a1fa2; gray: cool } }
.trial, .trial-notice { --muted-foreground: inherit; --border: inherit }
.trial header { justify-content: space-between }
.trial hgroup { flex: 1 1 20rem }
.trial .place { border-radius: .6rem }
.trial-notice {
  display: flex; align-items: center; gap: .75rem; max-width: none; padding: .75rem 1rem;
  border: 2px dashed var(--primary-text); border-radius: var(--radius); background: var(--selected);
}
.trial-notice svg { flex: none; color: var(--primary-text) }
.trial-game { gap: .6rem }
.trial-game.tried { border-color: var(--primary-text); background: var(--selected) }
.trial-game label { display: flex; flex-direction: row; align-items: center; justify-content: space-between; gap: 1rem }
.trial-game input { flex: none; width: 4.5rem; font-size: 1.25rem; font-weight: 700; text-align: center }
.outlook dl { display: grid; margin: 0 }
.outlook dl > div {
  display: grid; grid-template-columns: 1fr 1fr; gap: 1rem; padding: .5rem 0; border-top: 1px solid var(--border);
}
.outlook dt { color: inherit; font-size: inherit; font-weight: 400 }
.outlook dd { margin: 0; font-weight: 700; text-align: end }

.filters { gap: .75rem 1.5rem }
.filters select { width: auto; max-width: 100% }
.team h3 a { color: inherit }

@media (max-width: 40em) {
  .sections { display: grid; grid-auto-columns: 1fr; grid-auto-flow: column; gap: 0 }
  .sections a { flex-direction: column; gap: .1rem; padding-inline: .1rem; font-size: .9rem; text-align: center }
  .shell > header nav a { font-size: .95rem }
  .teams.pooled li { flex-wrap: wrap }
  .teams.pooled li > div { flex-basis: 100% }
  main h1 { font-size: 1.6rem }
  .rung { gap: .6rem; padding-inline-end: .7rem }
  .points { display: grid; justify-items: center; line-height: 1.1 }
  .reason { margin-inline-start: 1rem; padding-inline-start: 1rem }
}
