header.row, h2 { margin: 0; }
.measurement { align-items: center; overflow-wrap: anywhere; }
.measurement small { display: block; }
.measurement :global(.scale) { margin: 0; }
