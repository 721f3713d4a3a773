// Reads numbers as people in Java write them, and as English speakers do.
import unicode
import ./market { Rupiah }

const units: List<(Text, Int)> = [
  ("juta", 1_000_000), ("jt", 1_000_000), ("million", 1_000_000),
  ("ribu", 1000), ("rb", 1000), ("thousand", 1000), ("k", 1000),
]

// Reads "7500000", "7.500.000", "7,500,000", "Rp 7.500.000,-" or "7,5 juta". It refuses what
// could be two different sums, such as "7.5" or "1.500 ribu".
pub fn read_rupiah(typed: Str) -> Rupiah? {
  lowered = unicode.trim(typed).lower_ascii()
  text = unicode.trim(lowered.strip_prefix("rp.") else lowered.strip_prefix("rp") else lowered)
  for (word, size) in units {
    if text.strip_suffix(word) is some(number) {
      return Rupiah.of((try read_hundredths(number)) * (size / 100))
    }
  }

  // A comma can't mark both the groups and the cents, so "4,500,00" has lost a zero.
  if text.strip_suffix(",00") is some(whole) and whole.has(',') { return none }
  Rupiah.of(try read_grouped(text.strip_suffix(",-") else text.strip_suffix(",00") else text))
}

// Reads metres, such as "6", "6.5" or "6,50", and returns tenths of a metre.
pub fn read_metres(typed: Str) -> Int? {
  hundredths = try read_hundredths(typed)
  if hundredths % 10 == 0 { hundredths / 10 } else { none }
}

pub fn read_whole(typed: Str) -> Int? { read_digits(typed.trim()) }

// Reads a number that has up to two decimals, after a point or a comma.
fn read_hundredths(typed: Str) -> Int? {
  text = typed.trim().replace(",", ".")
  (whole, decimals) = text.cut('.')
  fraction = decimals else "0"
  if not (1 <= fraction.size <= 2) { return none }
  (try read_digits(whole)) * 100 + (try read_digits(fraction.pad_end(2, fill: '0')))
}

// Reads digits that may be in groups of three, with the same mark between all the groups.
fn read_grouped(text: Str) -> Int? {
  for mark in [".", ",", " "] {
    groups = text.split_text(mark).list()
    if groups.size > 1 and 1 <= groups[0].size <= 3 and groups[1..].all(group => group.size == 3) {
      return read_digits(groups.join(""))
    }
  }

  read_digits(text)
}

// Eleven digits hold the largest sum, and leave room to multiply by a unit.
fn read_digits(text: Str) -> Int? {
  if text.size > 11 { none } else { text.parse_digits(10) }
}
