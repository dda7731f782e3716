textarea { min-height: 9rem; max-height: 16rem; font-family: ui-monospace, monospace; }
.problems { margin: 0; overflow-wrap: anywhere; }
