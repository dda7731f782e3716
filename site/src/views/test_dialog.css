.regrades { min-height: 2.1rem; }
.gauge { align-items: end; overflow-wrap: anywhere; }
.regrades .alert { width: 100%; margin: 0; }
