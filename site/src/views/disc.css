.disc { display: block; width: 100%; max-width: 38rem; margin-inline: auto; }
.wedge { display: block; width: 100%; max-width: 22rem; margin-inline: auto; }

text { text-anchor: middle; font-size: 9px; fill: var(--on-grade); }
a { text-decoration: none; outline: none; }
a path { fill: var(--grade); stroke-linejoin: round; }

.letter { font-size: 16px; font-weight: 700; }
.too-low path { stroke: var(--caution); stroke-width: 4; }

.open path { fill: var(--card); stroke: var(--border); }
.open text, .beam { fill: var(--muted-foreground); }
.vacant { fill: none; stroke: var(--border); stroke-dasharray: 4 4; }

.rim:not([data-grade="failed"]) {
  --grade: light-dark(#dfe6ea, #30363a);
  --on-grade: var(--foreground);
}

.rim text { font-size: 10px; font-weight: 600; letter-spacing: 0.04em; }

.beam-pipe { fill: var(--muted); stroke: var(--border); stroke-width: 4; }
.beam { letter-spacing: 0.12em; }

a:is(:hover, :focus-visible) path { stroke: var(--foreground); stroke-width: 2; }
