.job { width: min(40rem, 100vw - 1.5rem); max-width: none; }
form { max-width: none; }
footer { justify-content: end; }
form > :global(p) { margin: 0; }
