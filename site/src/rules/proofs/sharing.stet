// A lemma for the claim that "Nearly there" is true.
part of sharing

// Once every bay is marked, any way to share out the suitable meanings makes an answer that fits.
pub proof fn sharing_out_fits(glossary: Glossary, lot: Lot, notes: Notes) {
  require belong_on(notes, lot) and is_fully_marked(notes) and spare_absent_symbols(notes, lot)
  require shares_out(glossary, lot.symbols(), keep_suitable(lot, notes))

  spec answer = Answer { cones: notes.cones(lot), glossary }
  claim agree(notes, answer) and answer.fits(lot)

  prove agree(notes, answer)
  prove every sign in lot.signs {
    lot.symbols().has(sign.symbol)
      and suits(answer.meaning_of(sign.symbol), sign.symbol, lot, notes)
  }
}
