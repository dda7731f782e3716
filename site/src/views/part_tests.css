.scale {
  position: relative;
  display: grid;
  grid-template-columns: repeat(4, 1fr);
  margin-top: 1.25rem;
}

.scale span {
  padding: 0.25rem 0;
  background: var(--grade);
  color: var(--on-grade);
  font-size: 0.75rem;
  text-align: center;
}

.scale span:first-of-type { border-radius: 6px 0 0 6px; }
.scale span:last-of-type { border-radius: 0 6px 6px 0; }

.needle {
  position: absolute;
  top: -10px;
  translate: -50%;
  border: 7px solid transparent;
  border-top: 11px solid var(--foreground);
  transition: left 150ms;
}

.result { display: flex; flex-wrap: wrap; align-items: center; gap: 0.15rem 0.5rem; }
.readings { flex: 1; overflow-wrap: anywhere; }
.result small { width: 100%; overflow-wrap: anywhere; }

.standing header { display: flex; flex-wrap: wrap; align-items: baseline; gap: 0.25rem 1rem; }
.standing h2 { flex: 1; min-width: 8rem; margin: 0; overflow-wrap: anywhere; }
