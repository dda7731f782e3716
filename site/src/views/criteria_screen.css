header.row, h2 { margin: 0; }
.gauge { align-items: center; overflow-wrap: anywhere; }
.gauge small { display: block; }
.gauge :global(.scale) { margin: 0; }
