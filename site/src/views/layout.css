.tools { flex-wrap: nowrap; }
