<svg xmlns="http://www.w3.org/2000/svg" viewBox="0 0 32 32">
  <linearGradient id="sheen">
    <stop offset="0.1" stop-color="#4a1d03"/>
    <stop offset="0.42" stop-color="#d9850f"/>
    <stop offset="0.55" stop-color="#fff0c2"/>
    <stop offset="0.68" stop-color="#d9850f"/>
    <stop offset="0.95" stop-color="#4a1d03"/>
  </linearGradient>
  <circle cx="16" cy="16" r="15" fill="url(#sheen)"/>
</svg>
