// The velvet rope that goes up in front of a restored lot.

pub view Rope() {
  <svg class="rope" viewBox="0 0 600 90" aria-hidden="true">
    <path class="velvet" d="M14 22q143 74 286 0q143 74 286 0"/>
    <path class="sheen" d="M14 20q143 74 286 0q143 74 286 0"/>
    for x in [14, 300, 586] {
      <g class="post" transform="translate({x})">
        <ellipse cy="84" rx="13" ry="5"/>
        <rect x="-3.5" y="14" width="7" height="70" rx="2"/>
        <circle cy="11" r="8"/>
      </g>
    }
  </svg>
}
