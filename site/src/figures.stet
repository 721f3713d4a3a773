// Numbers as the reader writes them.
import locale

// The space doesn't break, so a line never ends in "Rp".
pub fn rupiah(amount: Int) -> Text { "Rp\u{a0}{locale.number(amount)}" }
