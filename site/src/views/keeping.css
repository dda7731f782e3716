.name { max-width: 8rem; overflow: hidden; text-overflow: ellipsis; white-space: nowrap; }
.buttons { display: grid; gap: 0.4rem; }

.banner {
  display: flex;
  flex-wrap: wrap;
  justify-content: space-between;
  gap: 0 1rem;
  max-width: none;
  margin: -0.5rem 0 1.25rem;
  padding: 0.4rem 0.75rem;
  border-radius: 0.5rem;
  background: color-mix(in srgb, var(--primary) 10%, var(--background));
}

.trouble { background: color-mix(in srgb, #d1342f 15%, var(--background)); }
