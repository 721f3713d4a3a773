import test_tabs { css, role }
import ./helpers { plot_of, small_plot, three_trees }
import ./page { open_with, read }

with test_tabs

const offer_field = "Had an offer? Try it here"

test "the price depends on who does the cutting" {
  tab = open_with(small_plot(1_000_000))
  expect read(tab, ".asking strong, .asking dd") == ["Rp 1,200,000", "Rp 1,059,000"]
  expect read(tab, ".asking hgroup p")
    == ["For the 2 trees together, at the prices that are entered here."]
  tab.click("I cut and haul")
  expect read(tab, ".asking strong, .asking dd")
    == ["Rp 1,500,000", "Rp 1,344,000", "Rp 285,000", "Rp 1,059,000"]
}

test "an offer is held against the fair price and against the sum" {
  tab = open_with(small_plot(1_000_000))
  expect read(tab, ".offer p") == []
  tab.type(offer_field, "1.059.000")
  expect read(tab, ".offer .success") == ["That's a fair offer. It covers your sum."]
  tab.type(offer_field, "1 juta")
  expect read(tab, ".offer .warning")
    == ["That's Rp 59,000 below the fair price. It covers your sum."]
  tab.click("I cut and haul")
  expect read(tab, ".offer .danger")
    == ["That's Rp 344,000 below the fair price. It leaves you Rp 285,000 short."]
  tab.type(offer_field, "lots")
  expect read(tab, ".offer p") == ["Write the offer in rupiah, such as 4,000,000 or 4 juta."]
}

test "a fair offer may still leave the family short" {
  tab = open_with(small_plot(2_000_000))
  tab.type(offer_field, "1,4 juta")
  expect read(tab, ".offer .warning") == ["That's a fair offer. It leaves you Rp 600,000 short."]
}

test "there's no asking price while there's nothing to sell" {
  expect open_with(small_plot(0)).count(css(".asking")) == 0
}

test "who cuts, and the offer, outlast a look at the other steps but not a reload" {
  tab = open_with(plot_of(three_trees, 1_000_000))
  tab.click("I cut and haul")
  tab.type(offer_field, "2 juta")
  for step in ["Trees", "Prices", "Advice"] { tab.click(role(:tab, step)) }
  shown = ".asking :is([aria-pressed=true], strong, .offer p)"
  expect tab.value(offer_field) == "2 juta"
  expect read(tab, shown) == [
    "I cut and haul",
    "Rp 2,300,000",
    "That's Rp 56,000 below the fair price. It covers your sum.",
  ]

  tab.reload()
  expect tab.value(offer_field) == "" and read(tab, shown) == ["The buyer cuts", "Rp 2,050,000"]
}
