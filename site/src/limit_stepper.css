.limit { --gap: .5rem; flex-wrap: nowrap; white-space: nowrap }
/* Otherwise a phone may take two quick taps for a zoom. */
button { touch-action: manipulation }
output { min-width: 2.25ch; text-align: center; font-weight: 600 }
