.comments { display: grid; gap: .5rem; border-block-start: 1px solid var(--border); padding-block-start: .75rem; font-size: .875rem }
.comments:empty { display: none }
.comments > button { justify-self: start }
.comment { overflow-wrap: anywhere }
