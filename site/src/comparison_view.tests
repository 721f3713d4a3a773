import test_tabs { BrowserTab, css }
import ./helpers { three_buyers }
import ./page { open_with, read, small_plot }

with test_tabs

const field = "How much do you need?"

fn column(tab: BrowserTab, number: Int) -> List<Text> {
  read(tab, ".comparison td:nth-child({number})")
}

fn figures(tab: BrowserTab) -> List<Text> { column(tab, 2) + column(tab, 3) + column(tab, 4) }

test "the buyers are compared in the list's order, and the advice is for the best" {
  tab = open_with(three_buyers(4_500_000))
  expect read(tab, ".marked *") == ["Buyer 1", "Sawmill", "Best", "Trader"]
  expect figures(tab) == [
    "Kandang, Lereng, and Tegal", "Kandang and Tegal", "Kandang, Lereng, Tegal, and Pojok",
    "Rp 4,823,000", "Rp 4,508,000", "Rp 4,583,000",
    "Rp 2,358,000", "Rp 2,021,000", "Rp 3,250,000",
  ]
  expect read(tab, ".verdict *") == [
    "Fell 2 trees",
    "Kandang and Tegal: Rp 4,508,000 after cutting costs, which covers Rp 4,500,000.",
    "Sell to Sawmill, the best buyer.",
  ]
  expect read(tab, ".opening strong") == ["Rp 5,000,000"] and not tab.is_visible("Short by")
  expect read(tab, ".to-fell td:first-child")
    == ["1.2–3.2 m", "3.2–5.2 m", "5.2–7.2 m", "0.2–2.2 m", "2.2–4.2 m", "4.2–7.2 m"]
}

test "with one buyer there's no comparison, and no buyer is named" {
  tab = open_with(small_plot(150_000))
  expect tab.count(css(".comparison")) == 0 and not tab.screen().contains("Buyer 1")
}

test "each buyer's shortfall is given" {
  tab = open_with(three_buyers(12_000_000))
  expect tab.is_visible("Short by")
  expect column(tab, 5) == ["Rp 2,234,000", "Rp 1,863,000", "Rp 3,267,000"]
  expect read(tab, ".verdict *") == [
    "You are Rp 1,863,000 short",
    "All 7 trees that can be sold bring Rp 10,137,000 after cutting costs.",
    "Sell to Sawmill, the best buyer.",
  ]
  expect not tab.has_text(css(".comparison"), "Simbah")
}

test "a pick changes the advice and not the comparison, until the family goes back to the best" {
  set_time_limit(120s)
  tab = open_with(three_buyers(4_500_000))
  (compared, advice) = (figures(tab), read(tab, ".hero, .advice"))
  tab.click("Pick Trader")
  expect read(tab, ".marked *") == ["Buyer 1", "Sawmill", "Best", "Trader", "Your pick"]
  expect figures(tab) == compared and read(tab, ".opening strong") == ["Rp 5,050,000"]
  expect read(tab, ".to-fell h3") == ["Kandang", "Lereng", "Tegal", "Pojok"]
  expect read(tab, ".grove [data-fate=fell] .name") == read(tab, ".to-fell h3")
  expect tab.has_text(css(".to-fell > hgroup"), "No other choice covers your sum from this buyer")

  tab.type(field, "9 juta")
  tab.reload()
  expect read(tab, ".sell-to") == ["Sell to Trader, whom you picked."]
  expect read(tab, ".verdict h2") == ["You are Rp 267,000 short"]
  expect column(tab, 5) == ["–", "–", "Rp 267,000"]

  tab.type(field, "4,5 juta")
  tab.click("Back to the best")
  expect read(tab, ".hero, .advice") == advice
}

test "the comparison fits a phone, and is printed without its buttons" {
  set_time_limit(120s)
  var plot = three_buyers(12_000_000)
  plot.buyers.rename(3, "Penggergajian".repeat(4))
  plot.buyers.pick(3)
  tab = open_with(plot)
  for width in [360, 768] {
    tab.resize(width, 740)
    expect not tab.overflows_horizontally(css("html"))
    for box in tab.bounding_boxes(css(".comparison td, .comparison button, .marked *")) {
      expect box.x + box.width < F64(width) - 10.0
    }
  }

  expect tab.is_visible("Pick Sawmill")
  tab.set_printing(true)
  expect tab.is_visible("Best")
    and tab.is_visible("Rp\u{a0}2,234,000")
    and not tab.is_visible("Pick Sawmill")
}

test "the buyers are compared in Indonesian" {
  tab = open_with(three_buyers(5_000_000))
  tab.click("Bahasa Indonesia")
  expect read(tab, ".sell-to") == ["Jual ke Pembeli 1, pembeli terbaik."]
  tab.click("Pilih Trader")
  expect read(tab, ".marked *") == ["Pembeli 1", "Terbaik", "Sawmill", "Trader", "Pilihan Anda"]
}
