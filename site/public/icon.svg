<svg xmlns="http://www.w3.org/2000/svg" viewBox="-16 -16 32 32">
  <circle r="14.5" fill="#2a2258" stroke="#f0b98a" stroke-width="2.5"/>
  <path d="M0-8Q6-6 8 0Q6 6 0 8Q-6 6-8 0Q-6-6 0-8M0-8v-5M8 0h5M0 8v5M-8 0h-5" fill="#d9489c" stroke="#fff" stroke-width="1.5"/>
</svg>
