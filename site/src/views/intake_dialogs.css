textarea { min-height: 9rem; max-height: 16rem; font-family: ui-monospace, monospace; }
.problems { margin: 0; overflow-wrap: anywhere; }
.raises { display: grid; gap: 0.5rem; }
.raises > * { margin: 0; }
.raises ul { columns: 17rem; overflow-wrap: anywhere; }
.columns-named { --gap: 0.4rem; margin: 0; padding: 0; font-size: 0.85rem; overflow-wrap: anywhere; }
