<svg xmlns="http://www.w3.org/2000/svg" viewBox="-16 -16 32 32" fill="none" stroke-width="5">
  <circle r="6" stroke="#0f766e"/>
  <circle r="13" stroke="#4aa8c9" pathLength="80" stroke-dasharray="8.5 1.5"/>
</svg>
