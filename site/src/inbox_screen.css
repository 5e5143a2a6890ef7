/* This has a row to itself, so that a change in its length can't move the limit's buttons. */
.load { flex-basis: 100%; max-width: none; margin-block: -.5rem 0 }
.held { --gap: .75rem; overflow-wrap: anywhere }
.held h2 { font-size: 1.1rem; margin-block-end: .2rem }
.excerpt { display: -webkit-box; -webkit-box-orient: vertical; -webkit-line-clamp: 2; overflow: hidden }
