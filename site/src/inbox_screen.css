.held { --gap: .75rem; overflow-wrap: anywhere }
.held h2 { font-size: 1.1rem; margin-block-end: .2rem }
.held h2 a { color: inherit; text-decoration: none }
.held h2 a:hover { text-decoration: underline }
.excerpt { display: -webkit-box; -webkit-box-orient: vertical; -webkit-line-clamp: 2; overflow: hidden }
