.thread { --gap: 1.75rem }
.question { --gap: .75rem }
.question h1 { overflow-wrap: anywhere }
.question .row:empty { display: none }
