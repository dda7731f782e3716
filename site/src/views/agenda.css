h2 { margin-bottom: 0.5rem; }

ul {
  max-height: 18rem;
  margin: 0 -0.5rem;
  padding: 0;
  overflow-y: auto;
  list-style: none;
  outline: none;
}

li { margin: 0; }

.item {
  display: flex;
  align-items: center;
  gap: 0.5rem;
  padding: 0.45rem 0.5rem;
  border-radius: 0.4rem;
  color: inherit;
  text-decoration: none;
  outline-offset: -2px;
}

.finding:hover { background: var(--muted); }
.words { flex: 1; overflow-wrap: anywhere; }
strong { margin-inline-end: 0.25rem; }
