.failure {
  border-color: color-mix(in srgb, #d1342f 45%, var(--card));
  background: color-mix(in srgb, #d1342f 5%, var(--card));
}

h2 { display: flex; align-items: center; gap: 0.5rem; color: light-dark(#b3221e, #ff9a94); }
dl { display: grid; grid-template-columns: minmax(0, 1fr); gap: 0.6rem; }
dl:empty, .row:empty { display: none; }
.group, dd { display: flex; flex-wrap: wrap; gap: 0.3rem 1rem; }
dt { width: 15rem; color: var(--muted-foreground); }
dd { flex: 1 1 18rem; margin: 0; }
details { border-bottom: 0; }
hgroup { overflow-wrap: anywhere; }
