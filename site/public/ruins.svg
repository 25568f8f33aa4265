<svg xmlns="http://www.w3.org/2000/svg" viewBox="0 0 560 190" fill="none" stroke="#94784a" stroke-width="1.6" stroke-linecap="round" stroke-linejoin="round">
  <!-- The moon has since acquired a ring. -->
  <circle cx="250" cy="48" r="21" fill="#c4a875" fill-opacity="0.25"/>
  <path d="M229 49c-32 16-8 19 24 7s48-27 15-19"/>
  <!-- An overpass, and the far dunes. -->
  <g opacity="0.55">
    <path d="M372 78h96l-5 5 8 4h-103l6-5zM492 84l56 22-4 8-55-22 5-3zM392 87v44m10-44v42M442 87v40m10-40v41"/>
    <path d="M4 140q60-22 130-8t140 4 140-8 142 14"/>
  </g>
  <!-- A street lamp, with a vine on it. -->
  <path d="M46 166L62 46q3-20 26-17l14 2M52 166L66 47q3-16 22-14"/>
  <path d="M88 28q20-4 28 9l-29-3z" fill="#c4a875"/>
  <path d="M47 156q16-6 4-16t6-17 1-18 5-16" stroke="#7d8a4a"/>
  <!-- A car, nose down in the sand. -->
  <path d="M96 163l22-17 4-27 38-29 26 6 18-12 17 25-12 10a15 15 0 0 0-24 19l-32 27" fill="#c4a875" fill-opacity="0.45"/>
  <path d="M125 141l3-19 14-10 11 9zM147 108l15-11 18 4-21 16z"/>
  <circle cx="199" cy="131" r="11" fill="#94784a" fill-opacity="0.5"/>
  <circle cx="199" cy="131" r="4"/>
  <!-- Two scholars venerate a cone. -->
  <path d="M330 168v-9h60v9M340 159v-8h40v8" fill="#c4a875" fill-opacity="0.3"/>
  <path d="M357 108h6l10 39h4v4h-34v-4h4z" fill="#f9731f" stroke="#b8430b"/>
  <path d="M354.2 122h11.6l2.4 9h-16.4z" fill="#fff8ea" stroke="none"/>
  <path d="M360 100v-7M347 105l-5-6M373 105l5-6M340 117l-7-2M380 117l7-2" stroke="#d99a1f"/>
  <g fill="#c4a875" fill-opacity="0.6">
    <path d="M266 170q-2-20 16-20t20 13l16 5z"/>
    <circle cx="305" cy="155" r="6"/>
    <path d="M424 167l2-24-13-6 1-4 13 1q12 0 17 33z"/>
    <circle cx="427" cy="126" r="6"/>
  </g>
  <path d="M4 170q50-10 120-6t150 6 130-3 152 5M70 180h40M200 182h56M450 181h36"/>
</svg>
