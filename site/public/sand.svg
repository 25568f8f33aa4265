<svg xmlns="http://www.w3.org/2000/svg" viewBox="0 0 400 400">
  <pattern id="ripples" width="100" height="34" patternUnits="userSpaceOnUse" patternTransform="rotate(-17)">
    <g fill="none" stroke-linecap="round">
      <path d="M4 8q14-6 28 0t28 0M48 25q12-5 24 0t24 0" stroke="#5c4420" opacity="0.13"/>
      <path d="M4 7q14-6 28 0t28 0M48 24q12-5 24 0t24 0" stroke="#fff" opacity="0.14"/>
    </g>
  </pattern>
  <rect width="400" height="400" fill="url(#ripples)"/>
  <g stroke="#5c4420" stroke-linecap="round" opacity="0.3">
    <path stroke-width="3.5" d="M31 71h1M178 28l1 1M352 148h2M88 251l1-1M236 366h1M312 42h1M41 352l1 1M262 176h1"/>
    <path stroke-width="2" d="M37 74h.5M172 33h.5M346 152h.5M83 255h.5M243 369h.5M141 143h.5M371 271h.5M152 322h.5"/>
  </g>
</svg>
