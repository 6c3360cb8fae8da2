<svg xmlns="http://www.w3.org/2000/svg" viewBox="-16 -34 36 36">
  <path fill="#c96a1b" d="M-11-17Q-4-20 5-18L9-25Q12-27 14-24L18-20Q17-18 15-19L14.5-14L12.5-19L11-19L9-10Q0-6-10-9Q-13-12-11-17Z"/>
  <path fill="none" stroke="#c96a1b" stroke-width="2.2" stroke-linecap="round" d="M-9-10L-10 0M-6-9L-5 0M5-9L4 0M7-10L9 0M-11-16L-14-20M11-26Q9-32 3-30"/>
</svg>
