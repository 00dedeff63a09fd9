.year { display: grid; gap: .25rem; align-items: center; grid-template-columns: 9.75rem repeat(12, 1fr) }
.year-name { display: flex; align-items: center; gap: .5rem }
.month { display: flex; align-items: center; justify-content: center; gap: .3rem; height: 2rem; border-radius: var(--radius); background: var(--muted); font-size: .85rem }
.month:hover { background: var(--accent) }
.month[aria-pressed=true] { background: var(--primary); color: var(--primary-foreground) }
.count { min-width: 1.15rem; padding: 0 .25rem; border-radius: 1rem; background: var(--destructive-fill); color: var(--destructive-foreground); font-size: .7rem; font-weight: 600; line-height: 1.15rem; text-align: center }

.grid { --label: 10rem; position: relative; isolation: isolate; display: grid; gap: .3rem }
.line { display: grid; align-items: center; grid-template-columns: var(--label) minmax(0, 1fr) }
.label { overflow: hidden; padding-right: .5rem; font-size: .875rem; text-overflow: ellipsis; white-space: nowrap }
h2 { font-size: 1.15rem }
h3 { margin-top: .5rem; padding-top: .5rem; border-top: 1px solid var(--border); color: var(--muted-foreground); font: 600 .7rem var(--font-sans); letter-spacing: .06em; text-transform: uppercase }
.track { display: grid; grid-auto-flow: dense; row-gap: 2px; grid-template-columns: repeat(var(--days), minmax(0, 1fr)) }

/* This shades the chosen day, behind every row. */
.grid::after { --width: calc((100% - var(--label)) / var(--days)); content: ""; position: absolute; z-index: -1; inset-block: 0 -.25rem; left: calc(var(--label) + var(--chosen) * var(--width)); width: var(--width); border-radius: .4rem; background: var(--accent) }

.day { display: grid; justify-items: center; padding: .15rem 0; border-radius: .4rem; font-size: .8rem; line-height: 1.25 }
.day small { color: var(--muted-foreground); font-size: .65rem }
.day:hover { background: var(--accent) }
.day[aria-current] { background: var(--selected); color: var(--primary-text); font-weight: 700 }
.day[aria-pressed=true], .day[aria-pressed=true] small { background: var(--primary); color: var(--primary-foreground) }

.cell { display: grid; place-items: center; height: 1.5rem; margin-inline: 1px; border-radius: 3px; background: color-mix(in oklab, var(--success-mark) 32%, var(--card)) }
.cell.unusable { background: var(--destructive-fill); color: var(--destructive-foreground) }
.cell.past { opacity: .45 }
.cell :global(svg), .bar :global(svg) { flex: none; width: .8rem; height: .8rem }

.bar { --ink: var(--warning); --edge: var(--warning-mark); display: flex; align-items: center; gap: .3rem; box-sizing: border-box; height: 1.5rem; margin-inline: 1px; padding-inline: .35rem; overflow: hidden; border: 1.5px dashed var(--edge); border-radius: .4rem; color: var(--ink); font-size: .75rem; text-decoration: none; white-space: nowrap }
.bar > span { overflow: hidden; text-overflow: ellipsis }
.bar.blamed { --ink: var(--destructive); --edge: var(--destructive) }
.bar.published { --fill: color-mix(in oklab, var(--edge) 18%, var(--card)); border-style: solid; background: var(--fill) }
.bar.dropped { background: repeating-linear-gradient(135deg, var(--fill) 0 4px, var(--card) 4px 8px) }
.bar.dropped > span { text-decoration: line-through }
.bar.begun { border-left: 0; border-start-start-radius: 0; border-end-start-radius: 0 }
.bar.goes-on { border-right: 0; border-start-end-radius: 0; border-end-end-radius: 0 }

.legend { display: flex; flex-wrap: wrap; gap: .4rem 1.25rem; margin: 0; padding: 0; color: var(--muted-foreground); font-size: .78rem; list-style: none }
.legend li { display: flex; align-items: center; gap: .4rem }
.legend .cell, .legend .bar { justify-content: center; width: 1.4rem; height: 1.1rem; padding: 0 }

/* With less room, each label goes above its row, and only Mondays are numbered. */
@media (max-width: 52rem) {
  .year { grid-template-columns: repeat(6, 1fr) }
  .year-name { grid-column: 1 / -1; justify-content: space-between }
  .grid { --label: 0rem }
  .grid::after { top: 1.4rem }
  .line { grid-template-columns: minmax(0, 1fr) }
  .day { justify-content: center }
  .day small, .day:not(.monday) span { visibility: hidden }
  .day.monday small { visibility: visible }
  .day[aria-pressed=true], .day[aria-pressed=true] small { background: none; color: inherit }
  .cell { margin-inline: .5px }
  .track .cell :global(svg) { width: .55rem }
}
