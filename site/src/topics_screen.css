.topics { display: grid; gap: 1rem; grid-template-columns: repeat(auto-fill, minmax(min(18rem, 100%), 1fr)) }
.topic { display: flex; flex-direction: column; gap: .6rem }
.topic h2 { font-size: 1.1rem; overflow-wrap: anywhere }
.archived { background: var(--muted) }
.mute { margin-block-start: auto; padding-block-start: .5rem }
.topic h2 a { color: inherit; text-decoration: none }
.topic h2 a:hover { text-decoration: underline }
.experts { display: grid; gap: .4rem; margin: 0; padding: 0; list-style: none }
.experts li { display: grid; grid-template-columns: minmax(0, 1fr) 4rem 2ch; align-items: center; gap: .6rem; margin: 0 }
.experts .number { justify-self: end }
.bar { height: .3rem; border-radius: 1rem; background: var(--primary) }
