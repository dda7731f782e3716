p { margin: 0; overflow-wrap: anywhere; }
.listed { max-height: 40dvh; overflow-y: auto; border: 1px solid var(--border); border-radius: 0.5rem; }

ul {
  display: grid;
  grid-template-columns: repeat(auto-fill, minmax(11rem, 1fr));
  gap: 0.2rem 1rem;
  margin: 0;
  padding: 0.75rem;
  list-style: none;
  overflow-wrap: anywhere;
}
