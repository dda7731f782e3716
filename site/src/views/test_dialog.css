.regrades { min-height: 2.1rem; }
