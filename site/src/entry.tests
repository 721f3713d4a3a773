test "a sum may be written in the Indonesian way or the English one" {
  typed =
    each("7500000", "7.500.000", "7,500,000", "7 500 000", " Rp 7.500.000,- ", "Rp.7.500.000,00")
  expect read_rupiah(typed) == 7_500_000
}

test "a sum may be in millions or thousands" {
  typed = each("7,5 juta", "7.5jt", "Rp 7,50 JT", "7.5 million", "7500 ribu", "7500rb", "7500k")
  expect read_rupiah(typed) == 7_500_000
}

test "what isn't plainly one sum is refused" {
  typed = each(
    "",
    "Rp",
    "juta",
    "7.5",
    "7.50.000",
    "7.500,000",
    "1.500 ribu",
    "-5",
    "7,5x",
    "1e6",
    ".500",
  )
  expect read_rupiah(typed) is none
}

test "a sum that lacks its last zero isn't read as a thousandth of itself" {
  expect read_rupiah(each("4,500,00", "4.500.00")) is none
  expect read_rupiah(each("4.500,00", "4500,00")) == 4500
}

test "a sum may be up to ten billion" {
  expect read_rupiah("10.000.000.000") == 10_000_000_000
  expect read_rupiah(each("10000000001", "99999999999 juta", "99999999999999999999")) is none
}

test "any sum reads back from how it's shown" (sum: Rupiah) {
  expect read_rupiah("Rp {sum.with_commas()}") == sum
  expect read_rupiah(sum.with_commas().replace(",", ".")) == sum
}

test "no text makes a reader panic" (typed: Text) {
  _ = (read_rupiah(typed), read_metres(typed), read_whole(typed))
}

test "metres are read to a tenth" {
  expect read_metres("6") == 60 and read_metres(" 0.5") == 5
  expect read_metres(each("6.5", "6,5", "6,50")) == 65
  expect read_metres(each("", "6.", "6.25", "6.5.1", "-1", "6 m")) is none
}

test "a sum that's copied from the page is read, with the space that doesn't break" {
  expect read_rupiah("Rp\u{a0}4,500,000") == 4_500_000
}
