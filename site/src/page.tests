// What the page tests share.
import json
import test_tabs { BrowserTab, css, open_blank_tab }
import ./buyers { Buyers }
import ./helpers { priced }
import ./market { Lengths, LogLength, Market, Rupiah, Spare }
import ./plot { Plot }
import ./tree { Tree }
import ./trees { Trees }

// Buyers here take nothing under 2 m, so each of these trees is one log, and can be worked by hand.
//
//            log now          price   costs       net   net in 5 years   growth
//   Asem     28 cm, A2      393,000  137,000   256,000         732,000  476,000
//   Beji     35 cm, A3    1,056,000  158,000   898,000       1,017,000  119,000
//   Cagak    24 cm, A2      288,000  127,000   161,000         183,000   22,000
//   Dukuh    44 cm, A4    2,432,000  192,000 2,240,000       2,348,000  108,000   kept
pub fn small_plot(need: Rupiah) -> Plot {
  trees: List<Tree> = [
    Tree { id: 1, name: "Asem", girth: 98, height: 22 },
    Tree { id: 2, name: "Beji", girth: 122, height: 22, pace: :slow },
    Tree { id: 3, name: "Cagak", girth: 86, height: 22, pace: :slow },
    Tree { id: 4, name: "Dukuh", girth: 149, height: 22, pace: :slow, is_kept: true },
  ]
  Plot {
    need,
    trees: Trees.of(trees),
    buyers: Buyers.only(Market { ..Market.example(), shortest_log: 20 }),
    horizon: 5,
  }
}

pub const asem = Tree { id: 1, name: "Asem", girth: 115, height: 50 }

// At the example's figures, Asem leaves Rp 1,843,000.
pub const three_trees: List<Tree> = [
  asem,
  Tree { id: 2, name: "Dukuh", girth: 140, height: 70 },
  Tree { id: 3, name: "Waru", girth: 128, height: 80 },
]

pub fn plot_of(trees: [Tree], need: Rupiah) -> Plot {
  Plot { need, trees: Trees.of(trees), buyers: Buyers.only(Market.example()), horizon: 5 }
}

// Buyer 2 pays double for each grade.
pub fn with_dear_buyer(trees: [Tree], need: Rupiah) -> Plot {
  var plot = plot_of(trees, need)
  _ = plot.buyers.add_copy(1)
  dear = priced([3_600_000, 6_400_000, 11_000_000, 16_000_000])
  plot.buyers.change_market(2, (edit market) => market = dear)
  plot
}

// One tree, for a buyer who takes just one length.
pub fn spare_plot(tree: Tree, length: LogLength, spare: Spare) -> Plot {
  market = Market { ..Market.example(), lengths: Lengths.of([length]), spare }
  Plot { need: 500_000, trees: Trees.of([tree]), buyers: Buyers.only(market), horizon: 5 }
}

pub fn open_with(plot: Plot) -> BrowserTab { open_saved(json.encode(plot)) }

// A test can't fill `:unsent` before the page loads, so this uses the old area, `:local`.
pub fn open_saved(saved: Str) -> BrowserTab {
  tab = open_blank_tab()
  tab.store(:local, "plot", saved)
  tab.visit("/")
  tab
}

// The text of each element that matches, with ordinary spaces.
pub fn read(tab: BrowserTab, selector: Str) -> List<Text> {
  tab.texts(css(selector)).map(text => text.replace("\u{a0}", " "))
}

pub fn of_grade(name: Str, label: Str) -> Text {
  css("[aria-label='{name}'] [aria-label='{label}']")
}

pub fn saved_plot(tab: BrowserTab) -> Plot {
  json.decode<Plot>(tab.stored(:unsent, "plot") else panic("nothing is saved"))
}

pub fn undo_removal(tab: BrowserTab, name: Str) { undo(tab, "Removed {name}.") }

// Presses Undo on the toast that has this message.
pub fn undo(tab: BrowserTab, message: Str) {
  at = read(tab, ".toast").find_where(text => text.starts_with(message))
    else panic("there's no toast that says: {message}")
  tab.click(css(".toast:nth-child({at + 1} of .toast) button", text: "Undo"))
}

// Adds a tree of 110 cm and 5.8 m, starting from this button.
pub fn add_a_tree(tab: BrowserTab, button: Str) {
  tab.click(button)
  tab.type("Girth", "110")
  tab.type("Straight height", "5.8")
  tab.click("Save")
}
