.stats { padding-bottom: 1rem; }
