.steer { display: block; width: 100%; max-width: 24rem; margin-inline: auto }
.trimming { fill: light-dark(#cdbfa9, #51473b) }
.eye { fill: light-dark(#4a3f31, #16120d) }

g path { fill: light-dark(#ebe1d0, #383128); stroke: var(--card); stroke-width: 2.5; stroke-linejoin: round; transition: fill .3s }
text { fill: var(--foreground); font-size: 13px; font-weight: 600; text-anchor: middle }

.not-offered text { display: none }
.settled path { fill: var(--style-color) }
.settled text { fill: var(--card) }
.disputed path { fill: var(--destructive-soft); stroke: var(--destructive); stroke-width: 2; stroke-dasharray: 5 4 }
.disputed text { fill: var(--destructive) }
