.module { display: block; width: 100%; max-width: 26rem; margin-inline: auto; }
.plate { fill: var(--muted); }
.wires { stroke: #c08a3e; stroke-width: 2.5; }

.body { fill: var(--grade); stroke: var(--muted); stroke-width: 3; }
.detail { fill: var(--on-grade); opacity: 0.3; }
.guard { fill: none; stroke: var(--on-grade); opacity: 0.25; }

text { fill: var(--on-grade); font-size: 10px; text-anchor: middle; }
.serial { font-size: 13px; font-weight: 700; }

.missing { --grade: var(--card); --on-grade: var(--muted-foreground); }
.missing .body { stroke: var(--input); stroke-width: 1; stroke-dasharray: 4 3; }
.faded { --on-grade: var(--muted-foreground); }
.faded .body { fill: color-mix(in srgb, var(--grade) 22%, var(--card)); }
