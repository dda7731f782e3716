.reusable { --tone: light-dark(#15703d, #6fd69a); }
.lost { --tone: light-dark(#b3221e, #ff9a94); }

.bin {
  padding: 0.85rem;
  border-radius: 0.6rem;
  background: color-mix(in srgb, var(--tone) 8%, var(--card));
}

h3 {
  display: flex;
  align-items: center;
  gap: 0.4rem;
  margin: 0 0 0.6rem;
  color: var(--tone);
  font-size: 0.9rem;
}

ul { display: grid; gap: 0.4rem; margin: 0; padding: 0; list-style: none; }
li { display: flex; flex-wrap: wrap; align-items: center; gap: 0 0.4rem; margin: 0; }
label { cursor: pointer; }
