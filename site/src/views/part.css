.title { display: flex; flex: 1 1 20rem; align-items: center; gap: 1rem; overflow-wrap: anywhere; }

.emblem {
  display: grid;
  flex: none;
  place-items: center;
  width: 3.5rem;
  height: 3.5rem;
  border-radius: 0.75rem;
  background: var(--grade, var(--muted));
  color: var(--on-grade, var(--muted-foreground));
  font-size: 1.8rem;
  font-weight: 700;
}

.facts { display: flex; flex-wrap: wrap; gap: 0.75rem 2.5rem; padding-bottom: 0.5rem; }
.facts dt { color: var(--muted-foreground); font-size: 0.8rem; font-weight: 400; }
.facts dd { margin: 0; font-weight: 600; overflow-wrap: anywhere; }

.assembly {
  display: grid;
  grid-template-columns: minmax(0, 2fr) minmax(0, 3fr);
  align-items: center;
  gap: 1rem 2rem;
}

.history { padding: 0; list-style: none; }

.history li {
  position: relative;
  margin: 0 0 0 4px;
  padding: 0 0 1rem 1.1rem;
  border-left: 2px solid var(--border);
}

.history li:last-child { border-color: transparent; }
.history p { margin: 0; line-height: 1.3; overflow-wrap: anywhere; }

.history li::before {
  content: "";
  position: absolute;
  top: 3px;
  left: -6px;
  width: 10px;
  height: 10px;
  border-radius: 50%;
  background: var(--primary);
}

@media (max-width: 48rem) {
  .assembly { grid-template-columns: minmax(0, 1fr); }
}
