.filters { display: grid; gap: .5rem; grid-template-columns: minmax(0, 1fr) minmax(0, min(14rem, 36%)) }
