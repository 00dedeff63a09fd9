@import "stet/look";

/* The build works out the page's colors from this one, a spruce green. */
@palette { color: #2f6b45; gray: warm }

:root { --font-heading: "Iowan Old Style", "Palatino Linotype", Charter, Georgia, serif }

.account { display: flex; align-items: center; gap: .5rem; color: inherit; text-decoration: none }
.card > :is(header, p) { margin: 0 }
.verdict { max-width: none }
.wide-question { width: 42rem }
.wide-question :is(h2, p) { margin: 0 }
.wide-question h3 { font-size: 1rem }
.new-gaps { --gap: .75rem; max-height: 60dvh; overflow-y: auto }
.short-form { max-width: 30rem }
.cards { display: grid; gap: 1rem; align-items: start; grid-template-columns: repeat(auto-fill, minmax(min(19rem, 100%), 1fr)) }

.sign-in { width: 100%; max-width: 24rem; margin-inline: auto }
.signed-out { visibility: hidden }
.sign-in-again { width: 26rem; border: 0; background: none; box-shadow: none }
.sign-in-again[open] { display: grid; gap: 1rem }
.sign-in-again > .row { order: -1 }
.sign-in-again::backdrop { background: var(--background) }
.pair { display: grid; gap: 1rem; align-items: start; grid-template-columns: 1fr 1fr }

/* A main column, with a narrower one beside it if there's room. */
.report { display: grid; gap: 2rem; margin-top: .75rem; align-items: start; grid-template-columns: minmax(0, 1fr) }
@media (min-width: 60rem) { .report { grid-template-columns: minmax(0, 1fr) 20rem } }
.report h2 { font-size: 1.15rem; line-height: 2.25rem }
.report aside { --gap: .5rem }
.report aside h2:not(:first-child) { margin-top: 1rem }
.report h3 { font-size: 1rem }
.day-controls { --gap: .25rem; flex-wrap: nowrap }
.day-controls input { width: auto }

.gap-box { display: grid; gap: .5rem; padding: .75rem 1rem; border-radius: var(--radius); background: var(--destructive-soft) }
.gap-text { margin: 0; color: var(--destructive); font-weight: 550 }
.closure-lines, .gaps-ahead { display: grid; gap: .6rem; margin: 0; padding: 0; list-style: none }
.closure-lines:empty, .gaps-ahead:empty { display: none }
.closure-lines li { display: flex; flex-wrap: wrap; align-items: start; justify-content: space-between; gap: .15rem .75rem }
.closure-lines li > div { flex: 1 1 9rem; min-width: 0; overflow-wrap: anywhere }
.closure-lines small, .gaps-ahead small { display: block; color: var(--muted-foreground) }
.gaps-ahead button { display: grid; gap: 0; justify-content: start; width: 100%; padding: .5rem .75rem; border-inline-start: 3px solid var(--destructive); border-radius: 0 var(--radius) var(--radius) 0; background: var(--muted); text-align: start }
.gaps-ahead button:hover { background: var(--destructive-soft) }

.planner { display: grid; gap: 1.5rem; align-items: start; grid-template-columns: minmax(0, 1fr) }
@media (min-width: 60rem) { .planner { grid-template-columns: 23rem minmax(0, 1fr) } }
.planner .pair { grid-template-columns: repeat(2, minmax(0, 1fr)) }
.planner h3 { font-size: 1rem }
.nearest { --gap: .6rem }
.nearest h3 { display: flex; align-items: center; gap: .5rem }
.suggestion { padding: .5rem .75rem; border-radius: var(--radius); background: var(--selected) }
.suggestion button { background: var(--card) }

.review { --gap: .75rem }
.review > header > input { flex: none; width: 1.5rem; height: 1.5rem }
.review > header > hgroup { flex: 1 1 8rem; min-width: 0 }
.versions { display: grid; gap: .75rem; grid-template-columns: repeat(auto-fit, minmax(min(14rem, 100%), 1fr)) }
.versions dl { display: block; margin: 0; padding: .75rem 1rem; border-radius: var(--radius); background: var(--secondary); overflow-wrap: anywhere }
.versions dt { color: var(--muted-foreground); font-size: .8rem; font-weight: 400 }
.versions dd { margin: 0 }
.versions dt + dd { font-size: 1.1rem; font-weight: 600 }
