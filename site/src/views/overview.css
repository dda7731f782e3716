.overview {
  display: grid;
  grid-template-columns: minmax(0, 6fr) minmax(0, 5fr);
  gap: 2rem;
  align-items: start;
}

.legend {
  display: flex;
  flex-wrap: wrap;
  justify-content: center;
  gap: 0.5rem 1rem;
  font-size: 0.8rem;
}

.legend span {
  display: inline-flex;
  align-items: center;
  gap: 0.35rem;
  color: var(--muted-foreground);
}

.too-low { width: 1.25rem; height: 1.25rem; border: 3px solid var(--caution); border-radius: 5px; }

.ring {
  display: flex;
  flex-wrap: wrap;
  justify-content: space-between;
  align-items: baseline;
  gap: 0.3rem;
}

.bar {
  display: flex;
  width: 100%;
  height: 0.6rem;
  overflow: hidden;
  border-radius: 1rem;
  background: var(--muted);
}

.filled { background: var(--grade); }
.built { background: var(--grade); opacity: 0.55; }
.matched { background: repeating-linear-gradient(120deg, var(--grade) 0 2px, transparent 2px 5px); }

@media (max-width: 56rem) {
  .overview { grid-template-columns: minmax(0, 1fr); }
}
