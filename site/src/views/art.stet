// The small drawings. Each fits a square that's 100 units wide.
import ../rules/lot { Sign, Symbol }

pub view Cone(has_shadow: Bool = true) {
  <g class="cone">
    if has_shadow {
      <ellipse cx="54" cy="83" rx="36" ry="8" fill="#000" opacity="0.35"/>
    }
    <path d="M16 78l10-10h48l10 10v5H16z" fill="#a83c06"/>
    <path d="M16 78l10-10h48l10 10z" fill="#e05a10"/>
    <path d="M45 15q5-3 10 0l15 56q-20 9-40 0z" fill="#ff7d26"/>
    <path d="M41.2 29q8.8 3.5 17.6 0l3 11q-11.8 5-23.6 0z" fill="#fff8ea"/>
    <path d="M35.9 49q14.1 6 28.2 0l2.4 9q-16.5 7.5-33 0z" fill="#fff8ea"/>
    <path d="M52 13.7l3 1.3l15 56q-6 2.7-12 3.8z" fill="#5a1c00" opacity="0.2"/>
  </g>
}

pub view ChalkCross() {
  <path class="chalk-cross" d="M39 38q12 11 22 24M62 39q-13 10-23 22"/>
}

// Pencil has shapes of its own, in outline, so that it isn't told from ink by color alone.
pub view PencilCone() {
  <g class="cone pencil">
    <path d="M45 17q5-3 10 0l15 54q-20 9-40 0zM31 68h-5L16 79v4h68v-4L74 68h-5"/>
    <path class="hatching" d="M42 38l14-9M39 50l19-12M36 62l25-15M41 68l22-13M54 70l12-7"/>
  </g>
}

pub view PencilCross() {
  <g class="chalk-cross pencil">
    <path d="M35 28l15 15l15-15l7 7l-15 15l15 15l-7 7l-15-15l-15 15l-7-7l15-15l-15-15z"/>
  </g>
}

pub view PaintedSign(sign: Sign) {
  <g class="paint paint-{sign.symbol.name}">
    <g transform="translate(5 23) scale(0.54)"><Glyph symbol={sign.symbol}/></g>
    <text x="75" y="67" class.long={sign.number > 9}>"{sign.number}"</text>
  </g>
}

pub view Glyph(symbol: Symbol) {
  <g class="glyph paint-{symbol.name}" data-symbol={symbol.letter}>
    match symbol {
      :arrow => <path class="solid" d="M50 4l30 44H60v48H40V48H20z"/>
      :parking => <path class="thick" d="M30 88V13h23a22 22 0 0 1 0 44H30"/>
      :wheelchair => {
        <circle class="solid" cx="40" cy="12" r="10"/>
        <path d="M41 28l3 31h27l11 26l10-4M43 42h22M27 44a26 26 0 1 0 38 31"/>
      }
      :bicycle => {
        <circle class="thin" cx="21" cy="64" r="17"/>
        <circle class="thin" cx="79" cy="64" r="17"/>
        <path class="thin" d="M21 64l17-27h32L50 64zM50 64L34 26m-7 0h15M79 64L65 21h11"/>
      }
      :charger => <path class="solid" d="M64 2L18 57h27L36 98l46-58H55z"/>
      :diamond => <path d="M50 7l29 43l-29 43l-29-43z"/>
    }
  </g>
}

// A symbol on its own scrap of asphalt, to stand in a line of text.
pub view Tile(symbol: Symbol) {
  <svg class="tile" viewBox="-20 -20 140 140" aria-hidden="true"><Glyph symbol={symbol}/></svg>
}

// The Professor wears a cone, as the ancients are believed to have done.
pub view Professor() {
  <svg class="professor" viewBox="14 0 72 100" aria-hidden="true">
    <path d="M18 100q4-22 32-22t32 22z" fill="#3d5566"/>
    <circle cx="50" cy="60" r="18" fill="#c9946a"/>
    <path d="M32 62q18 12 36 0q2 22-18 34q-20-12-18-34z" fill="#f4f0e4" stroke="#b8ae98"/>
    <g fill="#e4f4ff" stroke="#2c2e33" stroke-width="2">
      <circle cx="42" cy="58" r="6"/>
      <circle cx="58" cy="58" r="6"/>
      <path d="M48 57h4M39 59h3M55 59h3M46 75h8"/>
    </g>
    <g transform="translate(13 -9) scale(0.74 0.72)"><Cone has_shadow={false}/></g>
  </svg>
}
