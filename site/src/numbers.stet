// Numbers as the reader writes them.
import locale

// The digits are always in threes, as entry.stet reads them, though some readers group them
// otherwise.
pub fn whole(amount: Int) -> Text {
  if locale.decimal_mark() == "," {
    amount.with_commas().replace(",", ".")
  } else {
    amount.with_commas()
  }
}

// The space doesn't break, so a line never ends in "Rp".
pub fn rupiah(amount: Int) -> Text { "Rp\u{a0}{whole(amount)}" }

// Takes tenths of a metre, and leaves off the unit.
pub fn metres(tenths: Int) -> Text { locale.number(F64(tenths) / 10.0, decimals: 1) }

// Takes litres, and leaves off the unit.
pub fn cubic_metres(litres: Int) -> Text { locale.number(F64(litres) / 1000.0, decimals: 3) }
