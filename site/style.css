@import "stet/look";

@palette { color: #0f766e; gray: cool }

:root { --caution: #f59e0b; }
:root:has(:modal) { overflow: hidden; }

/* A question may name hundreds of parts, which mustn't push its title out of sight. */
dialog.confirm > p { max-height: 55dvh; overflow-y: auto; }

/* The passing grades are one scale from dark to light, so only trouble has a warm color. */
[data-grade="a"] { --grade: light-dark(#0d6660, #12807a); --on-grade: #fff; }
[data-grade="b"] { --grade: #55b0cf; --on-grade: #06293a; }
[data-grade="c"] { --grade: light-dark(#bcdcea, #a9c9da); --on-grade: #12384a; }

[data-grade="pending"] {
  --grade: light-dark(#e4e0d6, #4b4a47);
  --on-grade: light-dark(#4d4738, #efece4);
}

[data-grade="failed"] { --grade: #d1342f; --on-grade: #fff; }

/* Fields that sit side by side when there's room. */

.fields {
  display: grid;
  grid-template-columns: repeat(auto-fit, minmax(min(14rem, 100%), 1fr));
  gap: 0.75rem 1rem;
}

.token {
  display: inline-flex;
  align-items: center;
  gap: 0.4rem;
  padding: 0.3rem 0.6rem;
  border: 1px solid var(--border);
  border-radius: 0.5rem;
  background: var(--card);
  font-weight: 600;
}
