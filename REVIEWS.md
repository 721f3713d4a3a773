# Reviews

## 2027-01-09, of 37b94d0

Two bugs, both in what's entered. I found none in the sawing, the choice of trees or buyer, or the asking price.

### Bugs

**1. A tree to fell can show the same name as a kept tree.**

- Input: start with your own trees, and a sum of Rp 1,000,000. Add `Jati 1`, 165 cm round and 9 m straight, marked to keep. Add a tree of 115 cm and 5 m as `Jati  1`, with two spaces.
- Right answer: "Another tree has this name", as `jati 1` gets, or else names that can be told apart. README.md said that no change gives two trees one name, and the name is how the family finds the tree to cut.
- What it did: it saved the tree without a word. Both trees read "Jati 1", and the advice is "Fell 1 tree. Jati 1: Rp 1,843,000". The card under "To fell" gives no girth to tell them apart by.
- Buyers have it too. `Pak  Darmo` is accepted beside `Pak Darmo`, both rows of the comparison read "Pak Darmo", and the advice is "Sell to Pak Darmo".

**2. If two tabs change the same fault, the later save doesn't win.**

- Input: a sum of Rp 2,000,000, the example's prices, and one tree, 115 cm round and 6 m straight, with rot from 0 to 1.2 m. Open its dialog in two tabs. End the rot at 3 m in the first, and at 0.5 m in the second. Save the first, and then the second.
- Right answer: one rot, from 0 to 0.5 m. The tree leaves Rp 1,835,000, as the second dialog showed. README.md says "If two tabs change the same measurement, the later save wins."
- What it did: the tree has two rots, 0 to 0.5 m and 0 to 3 m. It leaves Rp 759,000, and the family is told that it's Rp 1,241,000 short, and not Rp 165,000. If the second tab removes the fault instead, the rot up to 3 m stays too.

### For the owner to decide

I saw each of these. None breaks a written rule, but each could hurt a family.

- **The grades' made-up widths are never warned of.** With every price, cost, length and discount changed and the box unticked, there's no warning, though the grades still start at the example's 13, 20, 30 and 40 cm.
- **Measuring at the top of the spare can halve a tree's worth.** A tree of 112 cm and 5 m, for a buyer of 4.0 m logs, leaves Rp 1,366,000 with no spare (30 cm, A3) and Rp 664,000 with 20 cm (29 cm, A2). If the buyer measures after trimming, the "fair price" is half of what it should be. Where do buyers measure?
- **A dropped zero can pass as cents, in English too.** `300,00` for hauling is taken as Rp 300, and `500,00` for the sum as Rp 500. `4,500,00` is refused.
- **A family that's short anyway is told to fell every tree that pays.** With the example and Rp 50,000,000, that includes Pagar, which gives up Rp 509,000 of growth. "Worth waiting for" is then empty.
- **A save that's cut short shows the example,** with no word that the family's plot couldn't be read.
- **A rollback loses work without a word.** One save by the version before spares (60f2743) set a 20 cm spare back to none. After one by the version before buyers (b890b48), this version shows the example, and has no way to open "plot.unread". An old tab that's left open is safer than README.md says: it refused to save, and said so.
- **Two tabs that save in the same millisecond lose a change.** A script lost one of two changes to keep marks in 20 tries of 20.
- **Four buyers can be much slower than README.md says.** It gives 0.3 to 0.6 s a key in a price for 100 trees, which I saw for mixed trees. Slow-growing trees of 150 to 200 cm took up to 2.3 s a key, and of 200 to 260 cm up to 5.6 s, against about 0.1 s with one buyer. At 450 to 500 cm and 25 to 30 m, a keep mark took 17 s and 1.3 GB.
- **A list of lengths is lost, with no Undo,** if "Any length" is pressed and Prices is then left.
- **Two grades may have one name,** such as A3 twice.

### What I tried

All of it was on the built page, in Chromium.

- 400 generated plots against a separate model that tries every set of trees, half of them in Indonesian. They had one to four buyers, spares, listed lengths, faults, ties, picks, the largest sizes and prices, and sums a rupiah either side of a choice. All 1,467 logs, and every comparison, shortfall, hint's gain and asking price, agreed. So did the ticket's cases 2 to 4, with their spares.
- Double clicks, seven removals and their Undos, Escape pressed over and over in a dialog, and removing the only tree on the table's last page.
- Odd sums, lengths and names, a tab in each language, and full storage, which the page warns of.
- A PDF of the advice in dark mode, and a phone's screen at 360 px in Indonesian.

## 2027-01-09, a second review, of 75df3e1

One new bug, on touch screens. The code hasn't changed since the review above, so its bugs 1 and 2 are still open.

### Bugs

**3. Scrolling on a phone can replace the saved sum.**

- Input: a touch screen of 360 by 740 px, the example's prices and a sum of Rp 1,000,000. The trees are Asem (115 cm round, 5 m straight), Dukuh (140 cm, 7 m) and Waru (128 cm, 8 m). The advice is to fell Asem. Put a finger on the slider's line, four fifths of the way along, and swipe straight up to scroll to the advice. The line crosses the first screen, a third of the way down.
- Right answer: the page scrolls, and the sum and the advice stay as they were. The family was only reading on, and the sum decides how many trees come down.
- What it did: the page scrolled, and the sum became Rp 9,100,000. The advice was "Fell 3 trees", which is every tree. The sum's field had scrolled out of sight, though the short answer did give the new sum. There was no notice and no Undo, and the new sum was there after a reload.
- I saw this with Chromium's emulated touch, and not on a real phone.

### For the owner to decide

I saw each of these. None breaks a written rule, but each could hurt a family. Figures that aren't given are the example's.

- **An extra zero in a price is never pointed out where it is.** With the three trees above and A3 at Rp 55,000,000, Dukuh brings Rp 40,705,000, and not Rp 4,794,000. Advice has no warning of it. The only one is under Prices, on A4, whose price is right, and it asks "Is a zero missing?" An extra zero in the largest grade gets none.
- **Rounding to whole centimetres can decide which tree is felled.** Take two slow trees, 187 and 115 cm round and 4.5 m straight, a buyer of 4.0 m logs, 3 years and a sum of Rp 1,000,000. The page fells the large one, worth Rp 6,953,000, since it "Gives up Rp 0 of growth". At 188 cm it would give up Rp 262,000, and the small one is felled. At 5 years, 1 cm of girth can still double a tree's growth: Rp 262,000 at 188 cm, and Rp 531,000 at 189 cm.
- **"That's 5 cm more" can be more than a grade needs.** For that buyer, a fast tree of 142 cm and 4.5 m "Reaches grade A4 in about a year, at 147 cm round. That's 5 cm more." The same tree, if slow, reaches it at 143 cm, with 1 cm more. A family that goes by the tape would wait too long, or fell a tree that's a few months from gaining Rp 1,386,000.
- **A sum that was only played with becomes the family's.** The example says "Slide the sum". After that and "Start with my own trees", the slid Rp 5,400,000 stays, and the page goes on to "Now measure your trees" without asking for the fees.
- **What isn't accepted under Prices is forgotten on leaving it.** I typed `4,125 juta` for A3, which was refused, and `4` as the only length, without Enter. Both fields said so. Advice then used the old price and logs of 3.2 and 3.6 m without a word, and back under Prices neither the text nor its note was there.
- **A grade's new name is lost by a reload** while its field has the focus. A price or a buyer's name is saved as it's typed.
- **The picture can hide which tree is which.** On a phone, the page's own names "Pohon 10" to "Pohon 14" all read "Pohon…". At a printout's width it shows 17 of 41 trees, and nothing else on that sheet says which are kept. Under Trees, names of 40 letters push Remove out of sight at 1200 px, and Keep too at 800 px.
- **Two answers mislead when there's nothing to fell.** If the only tree is kept, the page says "None of the trees that you would sell pays for its own cutting", and doesn't mention the mark. With no sum, Buyer 1 is marked "Best" beside a buyer who pays double.

### What I tried

All of it was on the built page, in Chromium. I read the sawing and the search, but didn't check their figures against a model again. These showed no fault:

- Back, with and without the browser's page cache, after a change in another tab or the other language.
- Killing the browser 0.1 s after a keep mark, a save under a clock that's 400 days ahead, and blocked storage, which the page warns of.
- Double taps on Keep it instead, Remove and Save, and holding Enter on the first two.
- Names with `#`, braces, apostrophes, markup, a NUL or half an emoji, and leaving a field while a keyboard is still composing a word.
- Removing and adding faults in the middle of a form, and repeating Enter and Backspace in the list of lengths.
- The print layout's tables, with four buyers, 41 trees and a tree of 33 logs.
- 30 to 100 trees of 70 to 160 cm, with a second buyer who pays up to 1,000 times as much. A keep mark took under a second.
