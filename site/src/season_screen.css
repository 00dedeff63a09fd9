form { max-width: none }
h2 { font-size: 1.15rem }
.terms { display: grid; gap: 1rem; align-items: start; grid-template-columns: repeat(2, minmax(0, 1fr)) }
.terms > :global(:last-child) { grid-column: 1 / -1 }
.choosing { display: grid; gap: 1.5rem; margin-top: .75rem; align-items: start; grid-template-columns: minmax(0, 1fr) }

@media (min-width: 60rem) {
  .terms { grid-template-columns: 12rem 12rem minmax(0, 1fr) }
  .terms > :global(:last-child) { grid-column: auto }
  .choosing { grid-template-columns: minmax(0, 1fr) 26rem }
}

.need { display: grid; flex: 1; gap: .5rem; align-items: center; grid-template-columns: minmax(0, 1fr) 7rem auto }
.camp { overflow-wrap: anywhere }
.camp small { display: block }
