.history { display: grid; gap: 1rem; margin: 0; padding: 0; list-style: none }
li { display: grid; gap: .6rem; grid-template-columns: auto minmax(0, 1fr) }
p { margin: 0; overflow-wrap: anywhere }
.comment { margin-block: .25rem; padding: .5rem .75rem; border-radius: var(--radius); background: var(--secondary); white-space: pre-wrap }
form { display: grid; gap: .5rem }
textarea { width: 100% }
