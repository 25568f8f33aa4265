// A lot's sheet in the browser's storage, which every tab shares.
import storage
import ../collection
import ../rules/lot { Lot }
import ../rules/work { Work }
import ../saving { Sheet, sheet_key }

pub helper saved_sheet(lot: Lot, on.outside_change) {
  live slot = storage.slot(sheet_key(lot), Sheet {}, on.outside_change: on.outside_change())
  pub live value = @slot.value
  pub live work = @value.work(lot)

  pub fn save(changed: Work) {
    this_lot = lot
    @slot.change(sheet => sheet = sheet.holding(this_lot, changed))
  }

  pub fn count_hint() {
    (exhibits, this_lot) = (collection.exhibits, lot)
    @slot.change(sheet => sheet.count_hint(exhibits, this_lot))
  }
}
