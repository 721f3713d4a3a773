# Which Teak to Cut

A Javanese family keeps teak as its savings, and the school fees are due. This page finds which trees to fell for the sum, and whom to sell them to, while giving up the least future growth in value. It runs in the browser with no server, in English or Indonesian, and keeps what's entered on the device.

It's written in Stet, whose pages are experimental. It has only been tried in Chromium.

## Using it

It opens on a made-up family's trees. Slide the sum to see the choice change, and then press **Start with my own trees**.

1. Say how much you need, as `4.500.000`, `4,500,000` or `4,5 juta`.
2. Under **Trees**, give each promising tree's girth, straight height and faults, and mark any to keep.
3. Under **Prices**, enter a buyer's size grades, their prices, the cutting costs, the lengths that are bought and any spare that's wanted on each log. Tick the box at the end once you've checked them all. Add the other buyers that you've asked.
4. **Advice** compares the buyers, and has the trees to fell with where to saw each, the trees worth waiting for, and an asking price. You can try a buyer's offer there, and print it all.

To work on it, you need Node 22.15 or later.

    stet run --watch    # serves it at http://127.0.0.1:8080
    stet prove          # proves the claims
    stet test           # runs the tests, some of them in Chromium
    stet release        # writes the site to site/dist, for any file host

## The rules that it keeps

These are proved, for every input on which the code returns an answer. "Where the proofs stop" says what's only tested. A *spare* is extra length that a buyer wants on each log, to trim off. A *pick* is the family's own choice of buyer, and the *hint* suggests a slightly smaller sum.

The logs:

- **Logs never overlap or exceed the usable trunk.** Each, with its spare, lies between the stump and the straight height, and has no rot or bend in it.
- **Every log in the advice has a length, grade and price of the one buyer that it's for.** That goes for each row of the comparison, and for the hint.
- **Every log in the advice has the spare that its buyer wants.** It's sawn just that much longer than a length that the buyer takes. So are the logs that a tree's later worth is worked out from.
- **The spare is never counted in a log's volume, price or hauling.** But it can change the price in two ways: knots or holes in it take their discount, and the narrow end is measured at its top, which can cost a centimetre and a grade. It never adds to the volume or the hauling.
- **Each log is graded by its narrow end.** It has the largest grade that its top reaches, and it's nowhere thinner than that. That width follows from the girth, the bark and the taper given below, and is never rounded up.
- **A log's volume, discounts, price and hauling are exactly as given below.** No log costs as much to haul as it brings.
- **No other way of sawing brings more** after hauling, in steps of 10 cm, in that buyer's lengths and with that buyer's spare. Sawing a trunk always ends, and never panics.

The advice, for each buyer:

- **The chosen trees cover the sum after cutting costs, or the shortfall is exact, in whole rupiah.** There's only a shortfall if no choice would cover the sum, and then every tree that can be sold is listed.
- **No other choice that covers the sum gives up less growth,** or the same growth with fewer trees. The choices are among the trees that aren't kept, and that pay for their own cutting.
- **Trees marked to keep are never proposed.** Nor is a tree that doesn't pay for its cutting, or one without which the sum would still be covered.
- **Each saved tree is in just one list, once:** to fell, to wait for, to leave or to keep. Its label, such as Fell or Wait, matches that list.
- **The trees to wait for** are just those that are worth waiting for, as given below, and aren't felled or kept. Each has the first year that will do, and the soonest comes first.
- **The girth that's given for a better grade is the least that will do.** It's the least whole girth above today's at which the tree's best sawing for that buyer has a log of the named grade or larger, and the tree is worth more than today.
- **The asking price is the fair price and a tenth,** rounded up to Rp 50,000. The fair price is as given below, for each way of selling.
- **An offer's distance from the fair price, and from the sum, is exact.** One that's called fair never leaves the family shorter than the advice said.

The choice of buyer:

- **Unless a buyer is picked, no buyer and choice of trees covers the sum and gives up less.** There's only a shortfall if no buyer could cover the sum, and then none leaves a smaller one.
- **What a tree gives up, and which buyer is the best, are exactly as given below,** ties included. A pick decides whom the advice is for, and changes neither the comparison nor the best.
- **With one buyer, a tree gives up just what it would gain from that buyer,** and the advice is that buyer's own.
- **The hint is just the advice for a smaller sum,** so it keeps all these rules. That sum is at most a tenth below the family's, and the growth that's saved is more than the money that has to be found elsewhere.
- **If there's such a sum, the hint gives the one that gains most,** unless the advice falls short. It looks at every buyer, or only at the one that's picked.

What's entered:

- **A tree stays marked to keep until that mark is cleared, or the tree is removed,** alone or with the other made-up trees. Undo brings a removed tree back with its mark.
- **Changing one tree leaves the others as they were,** and changing one grade leaves the other grades. No tree is listed twice, and no change gives two trees names that count as one, even in a plot that was saved with such a pair.
- **A tree's form never drops its keep mark or a fault.** It accepts the measurements unless it finds a problem with one. It never says that a fault is above the trunk if part of it is in the trunk.
- **Saving a form changes just what was changed in it.** Any other measurement or fault stays as it is, even if another tab has saved it meanwhile. A fault that was changed or removed in it is just as the form had it, or gone, whatever another tab did to that fault.
- **A made-up tree becomes the family's own just when its name, its pace or a measurement is changed.** Removing the example never clears a sum that they've given.
- **There are one to four buyers, and changing one leaves the others as they were.** No change gives two of them names that count as one, and a new name that's blank is refused. A new buyer is an unticked copy, at the end, with the lowest free number. A buyer's list of lengths has one to eight different ones, from 0.5 to 4.0 m.
- **A pick outlasts every change to the buyers,** until another is made, it's cleared or that buyer is removed.
- **An Undo straight after removing a buyer puts back just what was saved before,** with the order and the pick, unless two buyers were saved with names that count as one. A later Undo adds only that buyer, and picks it again if it was picked and no other is now. It's refused just when the name is taken or there are four buyers.
- **The warning covers just the prices, costs, lengths and discounts that still have the example's amounts.** It leaves out the shortest log if the buyer lists lengths, and it never covers the widths at which the grades start. A buyer isn't warned of while its box is ticked, or while every tree is made up.
- **Ticking a box changes no figure and no advice.** Removing the example leaves the buyers, their boxes and the pick as they are.
- **An Undo straight after trying the hint's sum puts back just what was saved before.** A later Undo changes only the sum, and is refused just when the sum has changed since.
- **So does an Undo straight after removing a grade.** A later Undo adds only that grade, to its own buyer. It's refused just when another grade has that width, there are six grades, or the buyer has gone.

### Where the proofs stop

- **At the page's state.** The proofs run from the saved trees, marks, buyers, pick and sum to the advice. That the page uses that same advice is only tested: the trees and the buyer after each event of every page test, and the hint and the asking price by their own tests. The compiler does check that the page never rebuilds the list of trees, other than the example's, or chooses from figures that aren't the trees' own.
- **At earlier versions.** That every answer with no spare is as it was before there were spares is only tested, by the older tests and the recorded totals of 288 sawings.
- **At the controls and the screen.** That each button and field makes its change, and to the right tree, grade or buyer, is only tested. So is all that the page shows, such as the comparison's rows and the warning's words. Page tests read back its figures, lists and drawings, and one compares two tabs with a plain model.
- **At what's typed.** Reading a name, a sum, a girth, a height or a length from text is only tested. So is what counts as a problem with a measurement, that a form opens with the tree's own name and measurements, and that a fault has the same id in every tab, which is how a save knows it.
- **At names.** Which names count as one, and which are blank, is only tested, on generated spellings. So is that "Buyer 2" and "Pembeli 2" count as one.
- **At the browser's storage.** Saving is only tested, as is opening a plot from before there were buyers, spares or ids for faults. What's read back is checked at run time, for its ranges, the order of the grades, lengths and buyers, a pick of no buyer and a tree that's there twice. If it fails, the page shows the example. If two tabs save within a few milliseconds, one change can be lost, even a keep mark. That saves outlast a killed browser was tried by hand, and a test only checks where they're kept.
- **At a panic.** The sums over many trees are checked for overflow at run time, and no proof limits how long the search takes.

Nothing checks the assumptions below against real trees. No native speaker has read the Indonesian.

## Where the brief was silent

- **Growth** is what a tree gives up, as under "The choice of buyer", at today's prices. Its girth gains 1, 3 or 5 cm a year, as the family chooses. Its height and its faults stay as they are. Of two choices that give up the same growth, the one with fewer trees wins.
- **A trunk** has 2 cm of bark across its width, narrows by 1.2 cm a metre above chest height, and leaves a stump of 20 cm. Its width is rounded down to a whole centimetre. The saw's own width, and branches, aren't counted.
- **A log** is at most 4 m long, apart from any spare, and is measured in whole litres, as a cylinder as wide as its narrow end. The discounts for a short log and for knots or holes come off one after the other. Its price is then rounded down to Rp 1,000, and its hauling is rounded up.
- **A tree is worth waiting for** if, within 3 years, its best log is of a larger grade than today's and the tree is worth more. One that has to be felled anyway says so. The tree may reach the grade's girth before that year is out, so its card says that the gain and the later amount are for the year, and not for the girth.
- **The fair price** is the logs' price if the family cuts and hauls, and that less the cutting costs if the buyer does.
- **If the trees can't cover the sum,** all that pay for their cutting are listed, so the shortfall is the least possible. Each tree says what growth it gives up, and can be kept instead. If every tree is kept, the short answer gives the shortfall and says so.
- **A made-up tree that has been changed is the family's,** and stays when the example is removed. Removing the example also clears its sum, unless the family has given one.
- **If two tabs change the same measurement,** the later save wins. So it does if both change or remove the same fault, which counts as one measurement. If both add just the same fault, it's saved once. The browser asks before a reload loses what's typed in a tree's dialog.
- **Undo** brings a removed tree back as "Dukuh (2)" if another has taken its name. If another tab has saved it again, those measurements stay, and it's kept if either copy was.

## The slider

- **Reading or scrolling the page never changes the sum,** wherever a swipe starts, and the example's sum stays the example's. This is only tested, with Chromium's emulated touch and not on a real phone.
- **A finger sets the sum once it has gone 16 px, and more sideways than up or down.** If the browser then takes the finger over, as for an incoming call, the sum goes back to what it was. A tap on the line does nothing. The mouse and the keys set the sum at once.

## Names

- **Two names count as one if they differ only in capitals, in the kind or number of spaces in a gap, or in zero-width characters.** That goes wherever a tree's or a buyer's name is checked or given, Undo included. "Jati1" and "Jati 1" are two names.
- **A name with only spaces and zero-width characters is blank,** also a grade's.
- **A plot that was saved with such a pair opens with both,** as they were. The dialog of either tree asks for another name before it saves. If one of the pair is removed, Undo numbers a tree, and refuses a buyer, unless the other has been renamed by then. So rename one of two such buyers before removing either.

## Buyers

- **There are one to four,** shown one at a time under Prices. Each has its own name, grades, costs, lengths, spare, discounts and tick box. The example, and a plot that was saved before, have one, "Buyer 1", with the figures and the tick that they had.
- **A blank name is refused, and so is another buyer's.** "Buyer 2" is shown as "Pembeli 2" in Indonesian, so those count as one name.
- **Adding a buyer copies the one on show,** unticked, to the end of the list, as "Buyer N" with the lowest free N.
- **A buyer takes any length, or only listed ones:** one to eight, from 0.5 to 4.0 m in steps of 10 cm. They're added one at a time, and anything else is refused. Until the first is listed, any length is used. A list replaces the shortest log, which is then neither used nor warned of. The discounts still apply.
- **One of several can be removed, with Undo.** Straight away, that leaves everything as it was. Later, the buyer comes back in its old order, unless its name is taken or there are four, and then the page says why. It's picked again if it was, unless another is picked by then.

## The spare on each log

- **Each buyer wants none, 10 cm or 20 cm,** which is set under Prices, with the lengths. It's saved, and copied when a buyer is added. The example, and a plot that was saved before, have none. It's never warned of as a made-up figure.
- **Every log for that buyer is sawn that much longer, at its top,** today and in later years. The spare is part of the log, so it lies in the straight trunk, has no rot or bend in it, and is shared with no other log. Knots or holes in it take their discount.
- **The spare isn't paid for, and costs nothing to haul.** The volume, the listed lengths, the shortest log, the 4 m limit and the length for full price all go by the length without it.
- **The narrow end is measured where the log is sawn, at the top of the spare.** The ticket doesn't say, and its cases come out the same either way. But the brief grades each log by its narrow end, and this never promises a width that the buyer won't find. So a spare can cost a log a centimetre, and with it a grade. A buyer who measures after trimming may pay more than the page says.
- **The table of logs and the drawings show where to saw, spare included.** With a spare, the table gives the length that each log is paid as under its heights, since a phone has no room for another column. A line above the table says how much spare the buyer wants. That goes for Advice, its printout and a tree's dialog.

## The choice of buyer

- **All the felled trees go to one buyer.** A tree gives up the most that it would bring from any one buyer in 5 years (or 3, or 10), less what it brings from this buyer today. None of the three counts as less than 0. With several buyers, the page says that this includes a better price elsewhere.
- **The best buyer leaves the least shortfall, and then gives up least.** Ties go to fewer trees, then more money after costs, then the earlier buyer.
- **With several buyers, Advice compares them** in the list's order and marks the best, on paper too. While no row has a tree to fell, none is marked, though the advice is still for the first buyer, or the pick. The short answer at the top names the buyer.
- **The family may pick a buyer there.** The pick is saved, and outlasts a change of name, figures or sum, until they go back to the best or remove that buyer. It doesn't change the comparison.
- **The advice is for the picked buyer, or else the best,** and so are each tree's figures under Trees and in its dialog. Trees worth waiting for go by that buyer's figures alone. Looking at a buyer under Prices changes no advice.
- **The hint about a smaller sum looks at every buyer,** unless one is picked, and names the buyer if it's another.

## The warning about made-up figures

- **Until a buyer's box is ticked, advice for the family's own trees never uses one of the example's prices, costs, lengths or discounts for that buyer without naming it.** The warning names the grades first. Then come felling, hauling, the shortest log, the length for full price and the two discounts, as under Prices.
- **It goes by the amount,** so it also names a local figure that happens to be the same. A grade is named if it has any of the example's four prices. The warning says that figures which are right can be ticked off under Prices.
- **Every buyer's figures count,** whichever the advice is for. So it covers each unticked buyer, by name if there are several, and its button opens the first of them.
- **It's on every step,** as the short answer at the top is, and is printed with the advice. It isn't shown while every tree is made up, or inside a tree's dialog.
- **While "We have checked all these figures locally" is ticked, there's no warning of that buyer.** Ticking it changes no figure and no advice. It's saved, and stays as it is when a figure changes or the example is removed. It starts unticked, also in a plot that was saved before.

## Undoing the hint's sum, or a grade's removal

- **An Undo straight after either button leaves everything as it was before the press.** It's offered for 10 seconds, as for a removed tree. Refused text in a removed grade's own fields was never saved, and doesn't come back.
- **After the hint's "Try Rp …",** the page says what the sum now is. Undo puts back the sum from before the press, and if that was the example's, it's the example's again, even if the made-up trees have gone meanwhile. If the sum is no longer the hint's, Undo leaves it alone and says so.
- **A removed grade** comes back with its name, width and price, in its place by width, and the other grades stay as they now are. If one of them has the same width, or there are already six, nothing changes and the page says why. It keeps its name even if another grade has that too. It goes to its own buyer, whichever is on show, or the page says that the buyer has gone.

## Limits

The owner has decided that these four stay as they're built:

- A plot that was saved with two names that count as one opens with both, and isn't warned of.
- If one of two such buyers is removed, its Undo is refused, so rename one of them first.
- With several buyers, the short answer names one even though every tree is kept.
- A tap just above the slider's line may be taken as a click, and set the sum.

**The advice can mislead.**

- Measuring at the top of the spare can halve a tree's worth. In 4.0 m logs, a tree of 112 cm and 5 m leaves Rp 1,366,000 with no spare, and Rp 664,000 with 20 cm. A buyer who measures after trimming may pay more than the page says.
- Rounding widths to whole centimetres can double a tree's growth, or bring it to nothing, and so decide which tree is felled.
- A family that's short anyway is told to fell even its fastest-growing trees, and is left with little or nothing to wait for.

**Some slips get through.**

- A dropped zero can pass as cents, in English too, so `500,00` is Rp 500.
- An extra zero in a price isn't pointed out. The page asks whether the next larger grade lacks one, and says nothing if there's no such grade.
- The example's widths for the grades are never warned of.
- A sum that was only slid to try the example stays as the family's own.
- Two grades may have one name. Letters that only look alike, such as O and 0, make different names.

**Some work can be lost.**

- Leaving Prices forgets any text that was refused there, a length that was typed without Enter, and a list of lengths if "Any length" was pressed. There's no notice or Undo.
- A reload loses a grade's new name while its field has the focus.
- If two tabs save within a few milliseconds, one change can be lost, even a keep mark.
- A save that can't be read gives the example, with no word of the family's plot.
- After a rollback, an older version's first save silently drops what that version doesn't know, such as the spares or the faults' ids. One from before there were buyers sets the whole plot aside under the key "plot.unread", which the page has no way to open. An old tab that was only left open is safer, since it refuses such a save and says so.

**The picture can hide which tree is which.** A phone cuts "Pohon 10" to "Pohon…", and a printout may show only some of the trees, with nothing else to say which are kept. Under Trees, long names can push Keep and Remove out of sight.

**The page is meant for up to 100 trees.** The search stays exact, and runs again when a tree, a keep mark or a price changes, but not when the sum does. With 100 mixed trees and four buyers, it takes 0.3 to 0.6 s, for each key typed in a price. Large, slow trees take far longer with four buyers: up to 2.3 s at 150 to 200 cm round, 5.6 s at 200 to 260 cm, and 17 s and 1.3 GB at 450 to 500 cm. With one buyer, those of 200 to 260 cm take about 0.2 s, and a test build took 13 s for 300 mixed trees. These times were measured by hand, on a desktop.

## The code

It's all in site/src, with each file's tests beside it. proofs/found holds the proofs that took a long search.

| Part | Files |
|-|-|
| The rules, with their claims | `trunk`, `market`, `logs`, `cutting`, `appraisal`, `choices`, `plan`, `comparison`, `asking` |
| The brief's rules, from what's saved to the advice | `promises` |
| What's entered | `names`, `tree`, `trees`, `buyers`, `plot`, `entry`, `tree_form` |
| The state | `family` |
| The views, each with its own words | `app` and the rest. The Indonesian is in site/catalogs/id.json |

It uses Stet's look, data table, tabs, dialog, toasts, icons and the combobox's MultiSelect. That doesn't take custom entries, since it would split "2,5" at the comma. The row of trees scrolls, and isn't in `zoomable`, since it has no detail to zoom in on. The grades are groups of fields and not a data table, since they're a form.
