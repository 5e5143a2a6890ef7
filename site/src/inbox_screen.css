.held { --gap: .75rem; overflow-wrap: anywhere }
.held h2 { font-size: 1.1rem; margin-block-end: .2rem }
.excerpt { display: -webkit-box; -webkit-box-orient: vertical; -webkit-line-clamp: 2; overflow: hidden }
