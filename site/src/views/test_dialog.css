.regrades { min-height: 2.1rem; }
.measurement { align-items: end; overflow-wrap: anywhere; }
.regrades .alert { width: 100%; margin: 0; }
