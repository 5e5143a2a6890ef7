.answer { --gap: .9rem }
.accepted { border-color: var(--success); box-shadow: 0 0 0 1px var(--success) }
.author { display: grid; flex: 1; min-width: 8rem }
