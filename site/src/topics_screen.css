.topics { display: grid; gap: 1rem; grid-template-columns: repeat(auto-fill, minmax(min(18rem, 100%), 1fr)) }
.topic { display: flex; flex-direction: column; gap: .6rem }
.topic h2 { font-size: 1.1rem; overflow-wrap: anywhere }
.archived { background: var(--muted) }
.mute { margin-block-start: auto; padding-block-start: .5rem }
