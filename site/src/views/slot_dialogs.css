.choices {
  max-height: 17rem;
  overflow-y: auto;
  border: 1px solid var(--border);
  border-radius: 0.5rem;
}

.choice {
  display: flex;
  flex-wrap: wrap;
  align-items: center;
  gap: 0.25rem 0.6rem;
  width: auto;
  padding: 0.55rem 0.75rem;
  cursor: pointer;
}

.choice + .choice { border-top: 1px solid var(--border); }
.choice:has(:checked) { background: var(--muted); }
.advice { display: flex; gap: 0.3rem; margin-inline-start: auto; }
