<svg xmlns="http://www.w3.org/2000/svg" viewBox="0 0 32 32">
  <rect x="2" y="2" width="16" height="20" rx="2" fill="#2b6a66"/>
  <rect x="8" y="6" width="16" height="20" rx="2" fill="#8fb5ae"/>
  <rect x="14" y="10" width="16" height="20" rx="2" fill="#f6dcd4" stroke="#c2452f" stroke-dasharray="3 2"/>
</svg>
