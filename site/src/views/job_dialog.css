.job { width: min(40rem, 100vw - 1.5rem); max-width: none; outline: none; }
form { max-width: none; margin: 0; }
footer { justify-content: end; }
form > :global(p) { margin: 0; }
