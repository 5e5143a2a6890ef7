a { color: inherit; font-weight: 600; text-decoration: none; overflow-wrap: anywhere }
a:hover { text-decoration: underline }
li > .badge { min-width: 4rem; justify-content: center }
