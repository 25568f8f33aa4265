// A tiny lot that shows one meaning at work.
import ../rules/answer { Answer, uniform_glossary }
import ../rules/bay { Bay, square }
import ../rules/lot { Meaning, Sign }
import ../rules/reading { looks_at }

const center = Bay { column: 2, row: 2 }

table example_cones(meaning: Meaning) -> Str {
  :adjacent => "B2 C2 D4 A5"
  :line     => "C1 D3 E3 A5"
  :clusters => "C2 D2 B3 B4"
  :distance => "D2 A5"
}

pub view Example(meaning: Meaning) {
  cones = square(5).filter(bay => example_cones(meaning).contains(bay.name()))
  number =
    Answer { cones, glossary: uniform_glossary(meaning) }.measure(meaning, center) else return
  sign = Sign { bay: center, symbol: :arrow, number }

  <svg class="example" viewBox="0 0 50 50" aria-hidden="true">
    for bay in square(5) key bay.name() {
      <g transform="translate({bay.column * 10} {bay.row * 10})">
        <rect width="10" height="10" class.seen={bay != center and looks_at(sign, meaning, bay)}/>
        if cones.has(bay) { <path d="M4.2 1.2h1.6l1.8 6.3H9v1.3H1V7.5h1.4z"/> }
      </g>
    }
    <text x="25" y="28.7">"{number}"</text>
  </svg>
}
