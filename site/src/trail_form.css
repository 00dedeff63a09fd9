.trail-form { max-width: 36rem }

/* The fields hang from a line that stands for the trail, with a dot at each stop. */
.itinerary { list-style: none; margin: .5rem 0 .5rem .5rem; padding: 0 0 0 1.5rem; border-inline-start: 3px solid var(--primary); outline: 0 }
.stop { position: relative; flex-wrap: nowrap }
.stop > div { flex: 1 }
.stop::before { content: ""; position: absolute; inset-inline-start: calc(-2rem - 1.5px); bottom: .6rem; box-sizing: border-box; width: 1rem; height: 1rem; border: 3px solid var(--primary); border-radius: 50%; background: var(--background) }
.end-stop::before { border-radius: 3px; background: var(--primary) }
.leg { padding: .6rem 0 .6rem 1.5rem }
.leg > div { flex: none }
.leg .input { width: 7rem }
.stop select { width: 100% }
