.grade {
  display: inline-grid;
  flex: none;
  place-items: center;
  min-width: 1.25rem;
  height: 1.25rem;
  border-radius: 5px;
  background: var(--grade);
  color: var(--on-grade);
  font-size: 0.75rem;
  font-weight: 700;
  line-height: 1;
}

.part {
  display: inline-flex;
  align-items: center;
  gap: 0.4rem;
  color: inherit;
  font-weight: 600;
  text-decoration: none;
}

.part:hover { color: var(--primary-text); }
