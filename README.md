# Which Teak to Cut

A Javanese family keeps teak as its savings, and the school fees are due. This page finds which trees to fell for the sum, while giving up the least future growth in value. It runs in the browser with no server, in English or Indonesian, and keeps what's entered on the device.

It's written in Stet, whose pages are experimental. It has only been tried in Chromium.

## Using it

It opens on a made-up family's trees. Slide the sum to see the choice change, and then press **Start with my own trees**.

1. Say how much you need, as `4.500.000`, `4,500,000` or `4,5 juta`.
2. Under **Trees**, give each promising tree's girth, straight height and faults, and mark any to keep.
3. Under **Prices**, enter the local size grades, their prices and the cutting costs.
4. **Advice** has the trees to fell with where to saw each, the trees worth waiting for, and an asking price. You can try a buyer's offer there, and print it all.

To work on it, you need Node 22.15 or later.

    stet run --watch    # serves it at http://127.0.0.1:8080
    stet prove          # proves the claims
    stet test           # runs the tests, some of them in Chromium
    stet release        # writes the site to site/dist, for any file host

## The rules that it keeps

These are proved, for every input on which the code returns an answer:

- **Logs never overlap or exceed the usable trunk.** Each lies between the stump and the straight height, is of a length that buyers take, and has no rot or bend in it.
- **Each log is graded by its narrow end.** It has the largest grade that its top reaches, and it's nowhere thinner than that. Its price is never more than that grade pays for its volume.
- **No other way of sawing brings more** after hauling, in steps of 10 cm.
- **The chosen trees cover the sum after cutting costs, or the shortfall is exact, in whole rupiah.** There's only a shortfall if no choice would cover the sum, and then no choice raises more.
- **No other choice that covers the sum gives up less growth.** The choices are among the trees that aren't kept, and that pay for their own cutting.
- **Trees marked to keep are never proposed.** Nor is a tree that doesn't pay for its cutting, or one without which the sum would still be covered. No tree is counted twice.
- **The asking price is the fair price and a tenth,** rounded up by less than Rp 50,000. The fair price, less the costs that are shown with it, is what the chosen trees were said to raise.

These are only tested, against figures that were worked out separately:

- The measures that those rules rest on: a trunk's width from its girth, how it thickens, and a log's volume, discounts and hauling.
- Which trees are close to a better grade, the hint about a smaller sum, and the amounts by which an offer falls short.
- Reading what's typed, saving it, and all that the page shows. Page tests read back its figures, lists and drawings.

Nothing checks the assumptions below against real trees. No native speaker has read the Indonesian.

## Where the brief was silent

- **Growth** is what a tree would bring in 5 years (or 3, or 10), less what it brings today, at today's prices. Its girth gains 1, 3 or 5 cm a year, as the family chooses. Its height and its faults stay as they are. Of two choices that give up the same growth, the one with fewer trees wins.
- **A trunk** has 2 cm of bark across its width, narrows by 1.2 cm a metre above chest height, and leaves a stump of 20 cm. The saw's own width, and branches, aren't counted.
- **A log** is at most 4 m long, and is measured as a cylinder as wide as its narrow end. Its price is rounded down to Rp 1,000, and its hauling is rounded up.
- **A tree is worth waiting for** if, within 3 years, its best log is of a larger grade than today's and the tree is worth more. One that has to be felled anyway says so.
- **The fair price** is the logs' price if the family cuts and hauls, and that less the cutting costs if the buyer does.
- **If the trees can't cover the sum,** all that pay for their cutting are listed, with the shortfall.
- **The example's prices are made up,** and the advice says so until a grade's price is changed. An example tree that's saved from its dialog becomes the family's own.

The search is exact, and is run again when a tree or a price changes, but not when the sum does. On a desktop, that took under 0.1 s for 100 mixed trees, and 5 s for 200 very large trees of much the same girth.

## The code

It's all in site/src, with each file's tests beside it.

| Part | Files |
|-|-|
| The rules, with their claims | `trunk`, `market`, `logs`, `cutting`, `appraisal`, `choices`, `plan`, `asking` |
| What's entered | `tree`, `trees`, `plot`, `entry`, `tree_form` |
| The state | `family` |
| The views, each with its own words | `app` and the rest. The Indonesian is in site/catalogs/id.json |

It uses Stet's look, data table, tabs, dialog, toasts and icons. The row of trees scrolls, and isn't in `zoomable`, since it has no detail to zoom in on. The grades are groups of fields and not a data table, since they're a form.
