# Which Teak to Cut

A Javanese family keeps teak as its savings, and the school fees are due. This page finds which trees to fell for the sum, and whom to sell them to, while giving up the least future growth in value. It runs in the browser with no server, in English or Indonesian, and keeps what's entered on the device.

It's written in Stet, whose pages are experimental, and has only been tried in Chromium. You need Stet, and Node 22.15 or later.

    stet run --watch    # serves it at http://127.0.0.1:8080
    stet prove          # proves the claims
    stet test           # runs the tests, some of them in Chromium
    stet release        # writes the site to site/dist, for any file host

## An example

The page opens on a made-up family's trees and one buyer's prices, which it calls the example.

1. Press **Start with my own trees**, and type `1 juta` for the sum. `1.000.000` and `1,000,000` work too.
2. Press **Add a tree** for each of these, and save it.

   | Name | Girth, cm | Straight height, m |
   |-|-|-|
   | Asem | 115 | 5 |
   | Dukuh | 140 | 7 |
   | Waru | 128 | 8 |

3. Leave **Prices** as it is. A real family would enter each buyer's figures there, and the page warns until it has.
4. Open **Advice**. It says to fell Asem, as these two logs, which leave Rp 1,843,000 after cutting costs. Waru is worth waiting for.

   | From the ground | Narrow end | Grade | Price |
   |-|-|-|-|
   | 0.2–2.6 m | 33 cm | A3 | Rp 1,127,000 |
   | 2.6–5.0 m | 30 cm | A3 | Rp 929,000 |

5. The asking price opens at Rp 2,050,000. Press **I cut and haul**, and it's Rp 2,300,000. Try an offer of `2 juta`, and the page says "That's Rp 56,000 below the fair price. It covers your sum."

A test in app.tests takes these same steps.

## What's proved, and what's only tested

It's proved that logs never overlap or exceed the usable trunk, and that each is graded by its narrow end. It's also proved that the chosen trees cover the sum or the shortfall is exact, that no other choice gives up less growth, and that a kept tree is never proposed. Each subject below says which of its rules are proved.

A proof covers every input on which the code returns an answer. Sums over many trees are checked for overflow at run time, and no proof limits how long the search takes.

The proofs run from the saved plot to the advice. It's only tested that the page shows that advice, that each control makes the right change, and that typed text is read rightly. The compiler does check that the page never rebuilds the family's list of trees, or chooses from figures that aren't the trees' own.

Nothing checks the assumptions against real trees, and no native speaker has read the Indonesian.

## The rules

### Logs

A *spare* is extra length that a buyer wants at the top of each log, to trim off. These rules are proved, for today's logs and for those of later years:

- A trunk loses 2 cm of its width to bark, and narrows by 1.2 cm a metre above chest height. Its width is rounded down to a whole centimetre.
- Logs never overlap. Each, with its spare, lies between a 20 cm stump and the straight height, and has no rot or bend in it.
- Each log is a length that its buyer takes, up to 4 m, plus that buyer's spare. A buyer takes either any length from its shortest log up, or only those that it lists.
- Each log has the largest of its buyer's grades that its narrow end reaches. That end is measured at the top of the spare, so that the page never promises a width that the buyer won't find.
- A log's volume is the whole litres in a cylinder as wide as its narrow end. The spare doesn't count toward that, its hauling or the length for full price, but knots or holes in it take their discount.
- The discounts for a short log and for knots or holes come off one after the other. The price is then rounded down to Rp 1,000, and the hauling is rounded up. No log costs as much to haul as it brings.
- No other way of sawing, in steps of 10 cm, brings more after hauling. Sawing always ends, and never panics.

Branches and the saw's own width aren't counted. It's only tested that the tables and drawings show where to saw, spare included. With a spare, each table of logs says how much it is, and what length each log is paid as.

### The trees to fell, and those to wait for

These rules are proved, for each buyer:

- A tree's girth gains 1, 3 or 5 cm a year, by its pace, while its height, its faults and the prices stay as they are.
- Felling a tree *gives up* the most that any one buyer would pay for it in 5 years (or 3, or 10), less what this buyer pays today. Both are after costs, and none of the three counts as less than 0.
- The chosen trees cover the sum after cutting costs, and no other choice gives up less, or the same with fewer trees. If no choice covers it, every tree that can be sold is listed, and the shortfall is exact in whole rupiah.
- A tree is never proposed if it's marked to keep, doesn't pay for its cutting, or isn't needed for the sum.
- Each tree is in just one list, which its label matches: to fell, to wait for, to leave or to keep.
- A tree that isn't felled or kept is worth waiting for just if, within 3 years, it's worth more and its best log has a larger grade than today's. Each has the first year that will do, and the soonest comes first.
- The girth that's given with it is the least at which the best sawing has that grade or a larger one, and the tree is worth more than today.

It's only tested that each tree to fell says what it gives up and whether it was close to a better grade, and can be kept instead. So is the line which says that a later amount is for the year and not the girth, and the short answer that says when every tree is kept.

### Buyers

All the felled trees go to one buyer. These rules are proved:

- There are one to four buyers, and changing one leaves the others as they were. A new buyer is an unticked copy of another, at the end of the list, and is "Buyer N" with the lowest free number.
- A buyer has one to six grades, and changing one leaves the others. Its spare is none, 10 cm or 20 cm. If it lists lengths, it has one to eight different ones, from 0.5 to 4.0 m in steps of 10 cm.
- The best buyer leaves the least shortfall, and then gives up least. Ties go to fewer trees, then more money after costs, then the earlier buyer.
- The advice is for the best buyer, unless the family picks one. A pick changes neither the comparison nor the best, and lasts until it's changed or cleared, or its buyer is removed.

These are only tested:

- Prices shows one buyer at a time, and copies that one, but looking at a buyer changes no advice. An amount or a buyer's name is saved as it's typed, and while it's refused, the one from before is used.
- Lengths are listed one at a time, and until there's one, any length is used.
- With several buyers, Advice compares them in order, on paper too, and marks the best unless none has a tree to fell. The short answer names the buyer. Each tree's figures are that buyer's, and say that they include a better price elsewhere.

### The asking price

It's proved that the fair price is the logs' price if the family cuts and hauls, and that less the cutting costs if the buyer does. The asking price is a tenth more, rounded up to Rp 50,000. An offer's distance from the fair price and from the sum is exact, and a fair offer never leaves the family shorter than the advice said.

It's only tested that the offer, and who cuts, outlast a look at the other steps but not a reload.

### The sum

The *hint* suggests a sum up to a tenth smaller, where the growth that's saved is more than the money to be found elsewhere. It's proved that there's a hint just if there's such a sum and the advice doesn't fall short. The hint is then just the advice for the sum that gains most, from any buyer or from the one that's picked. It's only tested that the hint names its buyer if that's another, and that trying it says what the sum now is.

Scrolling the page never changes the sum. A finger moves the slider only once it has gone 16 px, and more sideways than up or down, so a tap on the line does nothing. If the browser then takes the finger over, the sum goes back. The mouse and the keys set it at once. This is only tested, with emulated touch and not on a real phone.

### Measuring a tree

These rules are proved:

- No tree is listed twice, and changing one leaves the others as they were. A keep mark stays until it's cleared or the tree is removed.
- A tree's form never drops its keep mark or a fault, and accepts the measurements unless it finds a problem with one. It never says that a fault is above the trunk if part of it is in the trunk.
- Saving a form changes just what was changed in it. So if two tabs change or remove the same measurement or fault, the later save wins, and their other changes both stay.

What counts as a problem is only tested. It's also only tested that a form opens with the tree's own measurements, that every tab knows a fault by the same id, that a fault which two tabs add is saved once, and that the browser asks before a reload loses what's typed.

### Names

It's proved that no change gives two trees, or two buyers, names that count as one, and that a buyer's new name isn't blank. The rest is only tested:

- Two names count as one if they differ only in capitals, in the kind or number of spaces in a gap, or in zero-width characters. "Jati1" and "Jati 1" are two names. For buyers alone, "Buyer 2" and its Indonesian "Pembeli 2" are one.
- A name with only spaces and zero-width characters is blank, and is refused for a tree or a grade too.
- A new tree starts as "Tree N", with the first free number above the count of trees. A tree's dialog doesn't save while another tree has its name, even if the two were saved that way.

### The example, and the warning about it

These rules are proved:

- A made-up tree becomes the family's own just when its name, its pace or a measurement is changed.
- Removing the example takes the trees that are still made up, and the sum unless the family has given one. It leaves the buyers, their ticks and the pick.
- Nothing is warned of while every tree is made up. After that, every buyer is warned of for just the prices, costs, lengths and discounts that have the example's amounts, even by chance. A grade counts if it has any of the example's four prices. The shortest log doesn't count if the buyer lists lengths, and the spare never does.
- Ticking a buyer's "We have checked all these figures locally" ends the warning for that buyer, and changes no figure and no advice.

It's only tested that the warning is on every step and on the printout, though not in a tree's dialog. It names the figures in their order under Prices, and the buyers if there are several, and its button opens the first of those. It's also only tested that a box starts unticked, and that a tick is saved and outlasts a change to a figure.

### Undo

Undo is offered for 10 seconds after keeping a tree instead, trying the hint, or removing a tree, a grade or a buyer. If it's refused, the page says why. Both of those are only tested. What each Undo does to the plot is proved:

- Undoing a keep mark only lifts the mark, and doesn't bring back a tree that has gone.
- A tree comes back last in the list, with its mark, and with a name such as "Dukuh (2)" if its own is taken. If another tab has saved it again, those measurements stay, and it's kept if either copy was.
- The sum goes back to what it was, and is the example's again if it was before. That's refused just when the sum has changed since.
- A grade comes back to its own buyer as it was saved, in its place by width. That's refused just when another grade has that width, there are six, or the buyer has gone.
- A buyer comes back in its old place, and is picked again if it was and no other is now. That's refused just when its name is taken or there are four.
- Straight after the press, these last three put back just what was saved before, unless two buyers were saved with names that count as one.

### Saving

Saving is only tested, as is opening a plot from before there were buyers, spares or ids for faults. A plot from before buyers opens with one, "Buyer 1", which has its figures and its tick, and one from before spares has none. What's read back is checked at run time for its ranges, its order, a pick of no buyer and a tree that's there twice. That saves outlast a killed browser was tried by hand, and a test only checks where they're kept.

## Limits

The owner has decided that these four stay as they're built:

- A plot that was saved with two names that count as one opens with both, and isn't warned of.
- If one of two such buyers is removed, its Undo is refused, so rename one of them first.
- With several buyers, the short answer names one even though every tree is kept.
- A tap just above the slider's line may be taken as a click, and set the sum.

**The advice can mislead.**

- Measuring at the top of the spare can halve a tree's worth. In 4.0 m logs, a tree of 112 cm and 5 m leaves Rp 1,366,000 with no spare, and Rp 664,000 with 20 cm. A buyer who measures after trimming may pay more than the page says.
- Rounding widths to whole centimetres can double a tree's growth, or bring it to nothing, and so decide which tree is felled.
- A family that's short anyway is told to fell even its fastest-growing trees, and is left with little or nothing to wait for.

**Some slips get through.**

- A dropped zero can pass as cents, in English too, so `500,00` is Rp 500.
- An extra zero in a price isn't pointed out. At most, the page asks whether the next larger grade lacks one.
- The example's widths for the grades are never warned of.
- A sum that was only slid to try the example stays as the family's own.
- Two grades may have one name. Letters that only look alike, such as O and 0, make different names.

**Some work can be lost.**

- Leaving Prices forgets any text that was refused there, a length that was typed without Enter, and a list of lengths if "Any length" was pressed. There's no notice or Undo.
- A reload loses a grade's new name while its field has the focus.
- If two tabs save within a few milliseconds, one change can be lost, even a keep mark.
- A save that can't be read gives the example, with no word of the family's plot.
- After a rollback, an older version's first save silently drops what that version doesn't know, such as the spares or the faults' ids. One from before there were buyers sets the whole plot aside under the key "plot.unread", which the page has no way to open. An old tab that was only left open is safer, since it refuses such a save and says so.

**The picture can hide which tree is which.** A phone cuts "Pohon 10" to "Pohon…", and a printout may show only some of the trees, with nothing else to say which are kept. Under Trees, long names can push Keep and Remove out of sight.

**The page is meant for up to 100 trees.** The search stays exact, and runs again when a tree, a keep mark or a price changes, but not when the sum does. With 100 mixed trees and four buyers, it takes 0.3 to 0.6 s, for each key typed in a price. Large, slow trees take far longer with four buyers: up to 2.3 s at 150 to 200 cm round, 5.6 s at 200 to 260 cm, and 17 s and 1.3 GB at 450 to 500 cm. With one buyer, those of 200 to 260 cm take about 0.2 s. More trees are allowed, but a test build took 5 s for 200 of much the same girth, and 13 s for 300 mixed ones. These times were measured by hand, on a desktop.

## The code

It's all in site/src, with each file's tests beside it. proofs/found holds the proofs that took a long search, and saved/ records the types that are saved.

| Part | Files |
|-|-|
| From a trunk to the advice | `trunk`, `market`, `logs`, `cutting`, `appraisal`, `choices`, `plan`, `comparison`, `asking` |
| The brief's rules, proved from end to end | `promises` |
| What's saved | `plot`, `trees`, `tree`, `buyers` |
| Reading and changing it | `entry`, `tree_form`, `names`, `merging`, `fault_ids`, `sum_change` |
| The example, and the warning about it | `example`, `warning` |
| The page's state | `family` |
| What the views share | `field`, `setting`, `typing`, `segmented`, `undo`, `numbers` |
| The views, each with its own words | `app` and the rest, with the Indonesian in site/catalogs/id.json |
| What the tests share | `helpers` has the trees and plots, and `page` the steps |
| Tests of the whole page | `visits`, `old_saves` |

It uses Stet's look, data table, tabs, dialog, toasts, icons and the combobox's MultiSelect. That doesn't take custom entries, since it would split "2,5" at the comma. The row of trees scrolls, and isn't in `zoomable`, since it has no detail to zoom in on. The grades are groups of fields and not a data table, since they're a form.
