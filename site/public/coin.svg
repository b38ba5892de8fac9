<svg xmlns="http://www.w3.org/2000/svg" viewBox="-16 -16 32 32">
  <circle r="15" fill="#e9bd55"/>
  <circle r="11" fill="none" stroke="#7a5a14" stroke-width="2"/>
</svg>
