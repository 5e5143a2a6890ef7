.pace { font-size: .875rem }
.circle { border-block-start: 1px solid var(--border); padding-block-start: .75rem }
.circle h3 { font-size: .875rem }
.circle ul { display: grid; gap: .35rem; margin: .5rem 0 0; padding: 0; list-style: none }
.circle li { display: grid; grid-template-columns: minmax(0, 1fr) auto; gap: .15rem .5rem; margin: 0; overflow-wrap: anywhere }
q { grid-column: 1 / -1; font-size: .875rem }
