.chart { display: grid; gap: .5rem }
.line { display: grid; gap: .2rem 1rem; align-items: center; grid-template-columns: minmax(0, 1fr) }
p { margin: 0; font-size: .875rem; overflow-wrap: anywhere }
.existing p span { color: var(--muted-foreground) }
h3 { margin-top: .5rem; padding-top: .75rem; border-top: 1px solid var(--border); color: var(--muted-foreground); font: 600 .7rem var(--font-sans); letter-spacing: .06em; text-transform: uppercase }

.axis, .track { position: relative; height: 1.1rem }
.axis span, .mark, .bar { position: absolute; inset-block: 0 }
.axis span { padding-left: .25rem; border-left: 1px solid var(--input); color: var(--muted-foreground); font-size: .75rem; line-height: 1.1rem; white-space: nowrap }
.track { border-radius: 3px; background: var(--muted) }
.mark { border-left: 1px solid var(--border) }
.bar { min-width: 2px; border-radius: 3px; background: var(--warning-mark) }
.rest .bar { background: var(--primary) }

/* With more room, each label goes beside its row. */
@media (min-width: 52rem) {
  .line { grid-template-columns: 18rem minmax(0, 1fr) }
  .axis { grid-column: 2 }
}
