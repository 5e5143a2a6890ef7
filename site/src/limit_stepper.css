.limit { --gap: .5rem; flex-wrap: nowrap; white-space: nowrap }
output { min-width: 2ch; text-align: center; font-weight: 600 }
