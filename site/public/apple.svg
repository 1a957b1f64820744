<svg xmlns="http://www.w3.org/2000/svg" viewBox="-24 -26 48 48">
  <path d="M0-12q-1-7 3-12" fill="none" stroke="#4d3620" stroke-width="3" stroke-linecap="round"/>
  <path d="M0-13C6-20 20-17 20-2C20 10 12 20 5 19Q0 17-5 19C-12 20-20 10-20-2C-20-17-6-20 0-13Z" fill="#dd2c2c"/>
  <path d="M0-13C6-20 20-17 20-2C20 10 12 20 5 19Q2 18 0 18Z" fill="#b5d84e"/>
</svg>
