/* Each item is a leg and the stop at its end. Legs are to scale as far as the names leave room,
   and a long trail runs on to the next line. */
.route { display: flex; flex-wrap: wrap; row-gap: .5rem; margin: 0; padding: 0 2.25rem; list-style: none; font-size: .8rem; line-height: 1.2 }
li { --line: 3px solid var(--success-mark); position: relative; flex: 0 0 4.7rem; max-width: 15rem; padding-top: .6rem }
li:first-child { flex-basis: 0; width: 0 }
li.in-gap { --line: 3px dashed var(--destructive) }
.leg { position: absolute; inset: 0 0 auto; height: 1.5rem; border-bottom: var(--line); color: var(--muted-foreground); font-size: .72rem; line-height: 1.4rem; text-align: center }
.in-gap .leg { color: var(--destructive); font-weight: 600 }
.stop { position: relative; z-index: 1; float: right; display: grid; justify-items: center; gap: .25rem; width: 4.5rem; margin-right: -2.25rem; text-align: center; overflow-wrap: anywhere }
.mark { display: grid; place-items: center; box-sizing: border-box; width: 1.65rem; height: 1.65rem; border: 2px solid var(--success-mark); border-radius: 50%; background: var(--card); color: var(--success) }
.mark :global(svg) { width: .9rem; height: .9rem }
.trailhead { border-color: var(--primary); border-radius: .4rem; background: var(--primary); color: var(--primary-foreground) }
.closed .mark { border-color: var(--warning-mark); background: var(--warning-soft); color: var(--warning) }
.closed.in-gap .mark { border-color: var(--destructive); background: var(--destructive-soft); color: var(--destructive) }
.closed .name { color: var(--muted-foreground); text-decoration: line-through }

/* On a phone, the trail runs down the page. */
@media (max-width: 40rem) {
  .route { display: block; padding: 0; font-size: .875rem }
  li, li:first-child { width: auto; max-width: none; padding: 0 }
  .leg { position: static; display: block; height: auto; margin-left: .73rem; padding-left: 1.25rem; border-bottom: 0; border-left: var(--line); text-align: left }
  .stop { float: none; display: flex; align-items: center; gap: .5rem; width: auto; margin: 0; text-align: left }
}
