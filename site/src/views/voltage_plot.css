.plot { display: flex; padding: 2px 0.6rem; overflow-x: auto; }

.pile {
  display: flex;
  flex: 1 0 0;
  flex-direction: column-reverse;
  align-items: center;
  gap: 2px;
  min-width: 1.45rem;
}

.tick {
  display: flex;
  justify-content: center;
  width: 100%;
  height: 1.5rem;
  margin-top: 3px;
  padding-top: 3px;
  border-top: 1px solid var(--input);
  color: var(--muted-foreground);
  white-space: nowrap;
}

.dot {
  display: grid;
  place-items: center;
  width: 1.35rem;
  height: 1.35rem;
  border-radius: 50%;
  background: var(--grade);
  color: var(--on-grade);
  font-size: 0.7rem;
  font-weight: 700;
  text-decoration: none;
  transition: opacity 120ms;
}

.unmatched { border: 3px solid var(--grade); background: none; }
.faded { opacity: 0.2; }

.squeezed .pile { gap: 0; }
.squeezed .dot { height: var(--room); border: 0; border-radius: 0; font-size: 0; }
.squeezed .unmatched { border-inline: 3px solid var(--grade); }
