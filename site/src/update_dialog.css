.update-preview { overflow-wrap: anywhere }
h2 { outline: none }
h3, p, ul { margin: 0 }
ul { padding-inline-start: 1.25rem }
