// Plots that were saved in the past. They're written out, so that a change to how a plot is saved
// can't change them with it.
import json
import test_tabs { BrowserTab, TabStorageArea, css, open_tab }
import ./example { example_plot }
import ./page { open_saved, read, saved_plot, sum_field }
import ./plot { Plot }

with test_tabs

// Two of small_plot's trees, as they were saved before there were buyers or a box to tick.
const before_buyers = `{"need":2000000,"trees":{"all":[{"id":1,"name":"Aren","girth":98,"height":22},{"id":4,"name":"Duren","girth":149,"height":22,"faults":[],"pace":"slow","is_kept":true,"is_example":false}]},"market":{"grades":{"all":[{"name":"A2","from":20,"price":3200000}]},"shortest_log":20,"full_log":20,"short_discount":25,"blemish_discount":30,"felling_per_tree":100000,"hauling_per_cubic_metre":300000},"horizon":5}`

// The example as it was saved before there was a spare.
const before_spares = `{"stet_version":2,"need":4500000,"has_given_need":false,"trees":{"all":[{"id":1,"name":"Sumur","girth":98,"height":70,"faults":[],"pace":"usual","is_kept":false,"is_example":true},{"id":2,"name":"Kandang","girth":122,"height":75,"faults":[{"kind":"rot","from":0,"to":12}],"pace":"slow","is_kept":false,"is_example":true},{"id":3,"name":"Pagar","girth":66,"height":55,"faults":[],"pace":"fast","is_kept":false,"is_example":true},{"id":4,"name":"Simbah","girth":165,"height":90,"faults":[],"pace":"slow","is_kept":true,"is_example":true},{"id":5,"name":"Lereng","girth":88,"height":65,"faults":[{"kind":"bend","from":35,"to":35}],"pace":"slow","is_kept":false,"is_example":true},{"id":6,"name":"Kali","girth":128,"height":85,"faults":[],"pace":"fast","is_kept":false,"is_example":true},{"id":7,"name":"Tegal","girth":114,"height":80,"faults":[{"kind":"knots","from":45,"to":65}],"pace":"usual","is_kept":false,"is_example":true},{"id":8,"name":"Pojok","girth":79,"height":60,"faults":[],"pace":"usual","is_kept":false,"is_example":true}]},"buyers":{"all":[{"id":1,"name":"Buyer 1","market":{"grades":{"all":[{"name":"A1","from":13,"price":1800000},{"name":"A2","from":20,"price":3200000},{"name":"A3","from":30,"price":5500000},{"name":"A4","from":40,"price":8000000}]},"shortest_log":10,"full_log":20,"short_discount":25,"blemish_discount":30,"felling_per_tree":100000,"hauling_per_cubic_metre":300000},"has_checked_figures":false}],"last_id":1},"horizon":5}`

fn reopen(area: TabStorageArea, saved: Str) -> BrowserTab {
  tab = open_tab("/")
  tab.store(area, "plot", saved)
  tab.reload()
  tab
}

test "a keep mark that was saved on an earlier visit still holds" {
  tab = reopen(each(:local, :unsent), before_buyers)
  expect read(tab, ".grove .fate") == ["Fell", "Keep"]
  expect read(tab, ".verdict h2") == ["You are Rp 1,744,000 short"]
}

test "a plot that was saved with two names that now count as one opens with both, as they were" {
  tab = reopen(:unsent, before_buyers.replace("Aren", "Jati  1").replace("Duren", "Jati 1"))
  expect read(tab, ".grove .fate") == ["Fell", "Keep"]
  tab.click(css(".to-fell header button"))
  expect saved_plot(tab).trees.all.map(tree => (tree.name, tree.is_kept))
    == [("Jati  1", true), ("Jati 1", true)]
}

test "a plot that was saved before there was a box starts unticked, and is warned of" {
  tab = reopen(each(:local, :unsent), before_buyers)
  expect tab.has_text(css(".example-prices"), "figures for A2, felling, hauling, the length")
  tab.click("Prices")
  expect not tab.is_checked("We have checked all these figures locally")
}

test "a plot that was saved before there were buyers has one, with its figures and its tick" {
  is_ticked = each(false, true)
  earlier = before_buyers.replace(
    `"horizon":5`,
    `"horizon":10,"has_given_need":true,"has_checked_figures":` + "{is_ticked}",
  )
  tab = reopen(:unsent, earlier)
  tab.click("Keep it instead: Aren")

  plot = saved_plot(tab)
  expect (plot.need, plot.has_given_need, plot.horizon, plot.trees.all.size)
    == (2_000_000, true, 10, 2)
  [buyer] = plot.buyers.all else panic("there isn't one buyer")
  expect buyer.name == "Buyer 1" and buyer.has_checked_figures == is_ticked
  expect buyer.market.grades.all.map(grade => grade.name) == ["A2"]
  expect buyer.market.shortest_log == 20 and buyer.market.lengths is none
}

test "a plot that was saved before there were spares has none, and no table gives a paid length" {
  tab = reopen(:unsent, before_spares)
  expect saved_plot(tab) == example_plot()
  expect read(tab, ".verdict p")
    == ["Kandang, Lereng, and Tegal: Rp 4,823,000 after cutting costs, which covers Rp 4,500,000."]
  expect read(tab, ".paid-as, .spare") == []
}

test "what was saved in the old area is carried on, and never comes back over later changes" {
  first = open_saved(before_buyers)
  second = open_tab("/")
  first.click("Keep it instead: Aren")
  second.type(sum_field, "7")
  first.reload()
  expect read(first, ".grove .fate") == ["Keep", "Keep"]
  expect read(first, ".verdict h2") == ["You are Rp 7 short"]

  first.store(:unsent, "plot", "damaged")
  first.reload()
  expect first.is_visible("Start with my own trees")
}

test "a saved list that has one tree twice isn't read" {
  expect json.try_decode<Plot>(before_buyers) is not none
  expect json.try_decode<Plot>(before_buyers.replace(`"id":4`, `"id":1`)) is none
}
