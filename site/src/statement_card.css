/* A name or a note can be one long word. The table's cells inherit this. */
.statement { min-width: 0; overflow-wrap: anywhere }
