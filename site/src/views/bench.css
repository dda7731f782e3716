.tolerance { display: flex; flex-wrap: wrap; align-items: center; gap: 0.25rem 1rem; }
.tolerance span { min-width: 11rem; }
.tolerance input { flex: 0 1 16rem; }

.kits {
  display: grid;
  grid-template-columns: repeat(auto-fill, minmax(14.5rem, 1fr));
  gap: 1rem;
  outline: none;
}

.kit { display: grid; gap: 0.85rem; padding: 1rem; border-top: 4px solid var(--grade); }
.kit hgroup, .kit ul { margin: 0; }
.kit ul { display: grid; gap: 0.35rem; padding: 0; }

.kit li {
  display: flex;
  justify-content: space-between;
  gap: 0.5rem;
  margin: 0;
  overflow-wrap: anywhere;
}

.kit li:nth-child(5) {
  margin-top: 0.2rem;
  padding-top: 0.55rem;
  border-top: 1px solid var(--border);
}

.untested { --gap: 0.4rem 1rem; }
.hold { --gap: 0.4rem 0.6rem; }
.shortage { display: flex; white-space: normal; }
