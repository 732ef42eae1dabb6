form { max-width: none; gap: .5rem }
textarea { width: 100% }
li { align-items: baseline; flex-wrap: nowrap }
li p { margin: 0 }
li small { flex: none }
.message { white-space: pre-wrap; overflow-wrap: anywhere }
