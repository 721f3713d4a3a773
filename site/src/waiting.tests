import test_tabs { css, open_tab }
import ./helpers { plot_of, small_plot, spare_plot, three_trees }
import ./page { open_with, read, sum_field }
import ./plot { Plot }
import ./tree { Tree }

with test_tabs

const aren_reaches = "Reaches grade A3 in about 2 years, at 104 cm round. That's 6 cm more."

test "a tree that's close to a better grade is listed with when it gets there, and what it gains" {
  tab = open_with(small_plot(150_000))
  expect read(tab, ".waiting article header *") == ["Aren", "+Rp 376,000"]
  expect read(tab, ".waiting article p") == [aren_reaches]
  expect read(tab, ".waiting dd") == ["", "Rp 256,000", "", "Rp 632,000"]
  expect tab.attribute(css(".waiting .bar:not(.grown)"), "style") == "width: 40%;"
  expect read(tab, ".to-fell .alert") == []
}

test "if such a tree has to be felled, the family is told what it was close to" {
  tab = open_with(small_plot(1_300_000))
  expect read(tab, ".to-fell .alert") == ["This one is close to a better price. {aren_reaches}"]
  expect read(tab, ".waiting p")
    == ["None of the trees that you could still sell reaches a better size grade within 3 years."]
}

test "the girth that's given is the least that reaches the grade, though the gain is the year's" {
  (spare, girth) = each((0, "143 cm round. That's 1"), (2, "144 cm round. That's 2"))
  tab = open_with(Plot {
    ..spare_plot(Tree { id: 1, name: "Elo", girth: 142, height: 45, pace: :fast }, 40, spare),
    need: 0,
  })

  reaches = "Reaches grade A4 in about a year, at {girth} cm more."
  expect read(tab, ".waiting article p") == [reaches]
  expect read(tab, ".waiting strong, .waiting dd")
    == ["+Rp 1,586,000", "", "Rp 2,379,000", "", "Rp 3,965,000"]
  tab.type(sum_field, "1 juta")
  expect read(tab, ".to-fell .alert") == ["This one is close to a better price. {reaches}"]
}

test "each of the example's trees is given its least girth" {
  expect read(open_tab("/"), ".waiting article :is(h3, strong, p)") == [
    "Sumur",
    "+Rp 144,000",
    "Reaches grade A3 in about a year, at 101 cm round. That's 3 cm more.",
    "Pagar",
    "+Rp 57,000",
    "Reaches grade A2 in about a year, at 70 cm round. That's 4 cm more.",
    "Kali",
    "+Rp 447,000",
    "Reaches grade A4 in about a year, at 132 cm round. That's 4 cm more.",
  ]
}

test "the least girth may fall between two years" {
  expect read(open_with(plot_of(three_trees, 1_000_000)), ".waiting article :is(h3, strong, p)")
    == [
      "Waru",
      "+Rp 611,000",
      "Reaches grade A4 in about 2 years, at 132 cm round. That's 4 cm more.",
    ]
}

test "the card says in both languages that its later amount is for the year, and not the girth" {
  tab = open_with(plot_of(three_trees, 1_000_000))
  expect read(tab, ".waiting :is(dt, small)")
    == ["Now", "In 2 years", "The gain and the later amount are for that year, not for that girth."]
  tab.click("Bahasa Indonesia")
  expect read(tab, ".waiting :is(dt, small)") == [
    "Kini",
    "2 tahun lagi",
    "Kenaikan dan nilai nanti itu berlaku pada tahun tersebut, bukan pada keliling tersebut.",
  ]
}
