// Chalk lines over the lot, which show where a sign would look under each of some meanings.
import ../rules/lot { Lot, Meaning, Sign }

pub view Chalk(lot: Lot, sign: Sign, meanings: List<Meaning>) {
  size = lot.side * 100
  (left, top) = (sign.bay.column * 100, sign.bay.row * 100)

  <svg class="chalk paint-{sign.symbol.name}" viewBox="0 0 {size} {size}" aria-hidden="true">
    if meanings.has(:adjacent) or meanings.has(:clusters) {
      <rect class="around" x={left - 95} y={top - 95} width="290" height="290" rx="18"/>
    }
    if meanings.has(:line) {
      <rect class="across" x="5" y={top + 10} width={size - 10} height="80" rx="18"/>
      <rect class="down" x={left + 4} y="5" width="92" height={size - 10} rx="18"/>
    }
    if meanings.has(:distance) {
      for bay in lot.bays() key bay.name() {
        if sign.bay.steps_to(bay) != sign.number or not lot.can_hold_cone(bay) { continue }
        <circle cx={bay.column * 100 + 50} cy={bay.row * 100 + 50} r="36"/>
      }
    }
  </svg>
}
