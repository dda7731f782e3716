form { max-width: none; margin: 0; }
footer { justify-content: start; } /* The last save's toast may still be at the other side. */
.alert { margin: 0; overflow-wrap: anywhere; }
.cells { display: grid; grid-template-columns: 2.5fr repeat(5, 1fr); gap: 0.75rem; }
.cells input, .cells select { width: 100%; min-width: 0; }

@media (max-width: 48rem) {
  .cells { grid-template-columns: repeat(3, 1fr); }
  .name { grid-column: 1 / -1; }
  .cells > :nth-child(3) { grid-column: span 2; }
}
