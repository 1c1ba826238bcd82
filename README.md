# Unexpected Item, Explained

Self-checkouts keep stopping honest shoppers for help. This command reads the checkouts' log, matches
each scan to the changes on the bagging scale, and says why each alert was raised and how long the
shopper waited. It then ranks the products and lanes behind the false alarms, and lists the catalog
weights and scales that look wrong, so that a store's team knows what to fix.

## Running it

Build the program, and then give it a catalog and a log. There is a small pair in examples/.

    stet build
    tmp/main examples/catalog.csv examples/log.csv

The report begins like this:

    12 sales on 4 lanes raised 21 alerts, with 20 false alarms.
    Shoppers waited 5:45 in all, and 5:32 of that on false alarms.

    CATALOG WEIGHTS THAT LOOK WRONG
    Muesli bars (sku 1008) is listed at 190 g, but weighs about 230 g.
      From 6 weighings on lanes 1, 2 and 3.

    SCALES THAT LOOK WRONG
    Lane 4 reads 8.1% heavy, and is off on 8 of 8 products.

It goes on to rank the causes, products and lanes, and then explains every alert, as in:

    2027-01-08 09:02:05  lane 2  sale 502  UNEXPECTED_ITEM  waited 0:12 for an attendant
      own bag: put down the shopper's own bag (+78 g); it weighs what a bag does

| Option | What it does |
|-|-|
| `--summary` | Leaves out the list of alerts. |
| `--sale ID` | Tells the story of a sale, step by step. Try `--sale 505`. |
| `--json` | Prints everything as JSON. Give at most one of these first three options. |
| `--not-weight CODE` | Sets apart the alerts that have exactly this code, such as age checks. It may be given several times, and with any other option. |
| `--noise GRAMS` | Says how far a scale at rest may jitter. The default is 5. |
| `--settle TIME` | Says how long a weight must hold to count. The default is 500ms. If your scales report at a steady rate, it has to be longer than the gap between readings. |

Give `-` as the log to read it from standard input. The exit code is 1 for a damaged row or a sale that
isn't there, 2 for a wrong option or a file that can't be read, and 3 if output was lost.

A million rows from a simulated store took about 2.5 s and 300 MB, or half that when most of the rows
were a scale's bounces.

## The input

Both files are CSV, with a header in lower case. Other columns than these are ignored. Weights are whole
grams, up to a million.

The **catalog** has `sku`, `name`, `grams` and, if you like, `tolerance`. `grams` includes the
packaging, and is blank for loose produce. The tolerance is in grams, and if it's blank it is 5%, and at
least 10 g.

    sku,name,grams,tolerance
    1001,Full cream milk 2L,2110,
    1009,Roast chicken,1150,250

The **log** has `time`, `lane`, `sale`, `event`, `sku`, `grams` and, if you like, `code`. Its rows may
be in any order.

    time,lane,sale,event,sku,grams,code
    2027-01-08T09:00:09.400+11:00,1,501,scan,1001,,
    2027-01-08T09:00:11.100+11:00,1,501,reading,,2096,

| `event` | What else the row needs |
|-|-|
| `scan` | It needs `sku`, and `grams` if the item was weighed at the scanner. |
| `void` | It needs `sku`, and may have the `grams` of the scan that it's for. |
| `reading` | `grams` is all that's on the bagging scale, which is zeroed as the sale starts. |
| `alert` | It may have a `code`, which is the lane's own name for the alert, and is shown in the report. |
| `override` | It needs nothing else. An attendant has cleared the alert. |

## How it reads a sale

This is the outline, with the terms that the rest of this page uses. NOTES.md has the detailed rules.

**Matching.** Each time that the scale settles at a new weight, the program asks what went down or came
off. New weight going down is a *placement*. It allows for items that are scanned ahead or bagged
together, for a shopper's own bag of 25 to 150 g, and for extra weight that's taken off again. Goods
that fit nothing are *unscanned*.

**Repacking.** If weight comes off and the scale comes back to where it was, with no scan in between,
that stretch of the sale is *repacking*, and nothing in it is new. Things may move in any groups and in
any order. The scale has come back if it's within twice the noise, or within the *leeway*, which is 24 g
and at most 2% of the most that was off at once. If it ends a bag heavier, the goods were packed into
an own bag.

**Voids.** A void cancels one earlier scan. If that scan's item stays on the scale, its grams are
unexplained, and an alert is put down to "voided, not removed". A new scan of the same product *takes
over* the item, which is then paid for again. An alert at a voided item that was never bagged, or is
taken off, is the false alarm "item voided".

**False alarms.** Goods on the scale are *in doubt* if they are unscanned, not scanned yet, voided or of
the wrong weight, until an override accepts them. An alert is a *false alarm* if, as far as weight can
tell, all the goods on the scale had been scanned or accepted. So an alert for a scanned item that's left
in the trolley is one. The shopper's wait lasts until the next override or scan.

**Findings.** A catalog weight is *questioned* when at least three lanes agree on another. A scale looks
wrong if it misreads many products, drifts, is slow to settle or doesn't respond. A sale is *blank* if it
scans something of 100 g or more and the scale shows nothing, and five or more of those in a row on one
lane are a *run*. That lane doesn't respond, and the run's alerts are put down to its scale.

**Alerts that aren't about weight.** Every alert is explained by the scale, unless `--not-weight` gives
its code. Such a *named alert* reads "not about weight", whatever the scale shows. It counts among the
alerts and the waiting, but is no false alarm and blames no product.

## Limits

An explanation is the likeliest reading of the weights, and no proof of what a shopper did. The program
hasn't been tried on a real store's log.

**Unpaid goods can be missed.**
- A scale can't tell an 80 g bag from 80 g of unscanned chocolate, or from light goods that are bagged
  after their void. Nor can it tell repacking from a swap for other goods of the same weight.
- An item with no catalog weight can excuse any goods.
- A scanned item that's left in the trolley can excuse extra weight that goes down with a later item, if
  that's about what it weighs.
- A load may read 2% differently in another spot, so a heavy one can hide light goods. Weight that goes
  on and off inside a repacking goes unnoticed.
- An override for an age check, or any other named alert, also accepts the goods on the scale.

**An honest shopper can be misread.**
- Two items inside an own bag may be called misweighed.
- Regrouped loads that end outside the leeway, and aren't a bag, may be called unscanned.
- An item that goes down more than 100 scans after its own isn't matched to it.
- A weight that fits nothing goes to the item just scanned if it's out by at most half of that item's
  weight. For a questioned product, that half is of the corrected weight, even around the listed one.
- If a load is lifted and can't be identified, its goods count as on the scale until that's emptied. The
  items' grams are then too high, and the unexplained grams negative, perhaps by kilograms. If the load
  that empties the scale goes straight back, that's repacking, so those goods count as on it again.
- A lift doesn't favor an item that's voided only afterward. If beans (500 g) and soup (505 g) are
  bagged, 505 g comes off and the beans are then voided, the soup is taken to have been lifted, and the
  beans are "voided, not removed".
- A swap for a voided item counts as repacking. If voided beans come off, and soup that was scanned
  earlier goes down within twice the noise of their weight, the beans are taken to have gone back.

**A finding can be missed, or be wrong.**
- A scale that goes wrong part way through a log may not be found until that's most of the log. One
  that's stuck above 0 isn't found.
- Jitter beyond `--noise`, 20 g bags or a product that's far lighter than listed can make lanes "drift",
  and those lanes then question no weight.
- Voiding and rescanning a far-off product in half its sales hides its finding.
- Whether lanes agree on a new weight goes by the listed weight's tolerance, unless 5% of the new weight
  is more. That is loose for a product that's far lighter than listed.
- The sales on a scale that's reported as wrong can still decide whether the other lanes' weighings
  count, and so get a weight questioned.
- A product that's nearly always bought first, and put down inside an own bag, may have its weight
  questioned.

**The log is taken as it's written.**
- `--not-weight` does nothing if the log has no `code` column.
- Lanes, sales and skus are compared by spelling, so lanes "1" and "01" are two lanes.
- Repeated rows count twice, and a log that's cut off in its last cell can't be detected.
- A named alert that's all that breaks an hour's silence goes with the later sale. Rows at 9:00 and
  10:20, with an age check at 9:40, are two sales, and the check waits for the next override or scan in
  the second. Without `--not-weight` they're one sale.

**Unusual logs are slower.** 100,000 rows of nothing but regrouping 30 things took about 20 s, and voids
among them make that longer. Lifting and returning 5,000 things 2,000 times took 5 s.

## What's proved

The compiler proves these rules for every input. They keep the program's own account of each sale
consistent, but they don't prove that it's what the shopper did.

**Matching**
- A scanned item is matched to at most one placement, and its grams are counted at most once.
- Only things that were put down are counted, and each keeps its kind and weight. So what was taken for
  unscanned stays so.
- Only things on the scale are lifted, and only by a loss. Only things off it are put back, and only
  by a gain. No change lifts or puts back the same thing twice.
- In each sale, the grams of items, own bags and unexplained weight add up to the final reading.
  Unexplained weight is whatever is left over, and may be negative.
- Outside repacking, a lift that leaves the scale within twice the noise of 0 leaves nothing on it.
- Outside repacking, new things that go down with nothing put back weigh exactly what the scale gained.
- The settled changes add up to the final reading, give or take the noise. Each is accounted for once,
  and each but a bump brings the total to a weight that the scale really read.

**Repacking**
- Lifting never adds an item. Nor does putting the same weight straight back, to within twice the
  noise, if nothing was scanned in between.
- If weight comes off and the scale comes back with no scan, in any number of loads, no change in that
  stretch adds anything. It has to end within twice the noise of its old weight. Until then, every
  settled weight has to be lighter than the old one, and further from it than that end.
- Those stretches, and all others that are taken for repacking, have no scan in them. They end with
  every thing just where and what it was before. Where one lies inside another, that's at the end of
  the outer one.
- A repacking adds nothing but one own bag at most. With a new bag, it ends at most 150 g heavier.
  Without, it ends within twice the noise, or else within 24 g and 2% of the most that was off.

**Voids**

A scan is "voided" here if the program found that a void cancels it. Finding that is only tested.
- A void cancels at most one scan, and no scan is cancelled twice.
- A voided scan is matched to no placement that settles after its void, and a scan that takes an item
  over is matched to none at all.
- A voided item's grams are counted as items only if it's taken over by a scan that isn't voided too.
  A scan takes over at most one item.
- A voided scan, or one that takes an item over, is never evidence of what a product weighs. That goes
  by a matching with the catalog's own weights. The report matches again with the corrected ones, and
  so could show another scan as the voided one.
- A voided scan doesn't make its sale blank.

**Scales that don't respond**
- A lane with a run is found not to respond, and is never one of the lanes on which a catalog weight is
  questioned. Putting its sales in order, which a run depends on, is only tested.
- No alert in a run's blank sales blames a product. Each but a named alert is the false alarm "scale
  not responding", or is "no scale readings" if its sale has none.

**Catalog weights**
- A weight is questioned only on three or more different lanes, none of whose scales is reported as
  wrong. Each of those lanes has a sale in which the product was scanned, not by weight, and the scale
  gained a weight outside the catalog's tolerance before the next scan.
- That holds for the sku, listed weight and lanes that go into the report and the JSON. It doesn't say
  that a wrong scale has no influence at all: see [Limits](#limits).

**Alerts and waits**
- Each of a sale's alerts gets exactly one explanation.
- A wait lasts until the next override or the first scan at a later time, and is unknown only if
  there's neither. Each moment of a sale's waits is counted exactly once, however many alerts were open.
- The total wait, and that on false alarms, are the sums of what's counted. The causes' waits add up
  to the total, and so do the lanes'. The products' come to no more. That's before rounding, and for
  totals under 36,000 years.

**Named alerts**
- A named alert is "not about weight", is no false alarm and blames no product. That cause is never a
  main cause. Picking those alerts out by their codes is only tested.
- A named alert takes no waiting time from its sale's alerts about weight. Each of those counts in
  full, unless an earlier one about weight waits for the same end.

**Reading and printing**
- Nothing is printed to standard output once a row of either file has been refused.
- Sorting the accepted rows into sales keeps their number, and puts each sale's rows in time order.
  Each sale is reviewed once.

## What's only tested

The program's judgments are tested, and not proved. On simulated days of 400 sales, it finds the planted
faults and no others, and at least 19 alerts in 20 get their true cause.

- **Reading.** Tests cover the parsing of both files, and so which rows are refused and that each of the
  others is added. They also cover where one sale ends and another begins, the order of the sales, and
  that of rows with the same time.
- **Matching.** Tests cover when a weight counts as settled, which item or cause is chosen, and so
  whether an alarm is false. On random shoppers whose true story is known, they check that:
  - items that go down singly and in order each get their own placement;
  - nothing is in doubt on an emptied scale, even in a repacking, and a load that goes back brings what
    was in it;
  - two scans that fit a placement are bagged together;
  - extra weight that comes off clears the shopper, is no weighing, and is in doubt if it goes back;
  - a corrected product fits just what's within tolerance of either figure;
  - a packing brings every item back, and adds nothing unscanned.
- **Repacking.** Tests cover which things moved, when a heavier stretch is taken for an own bag, and
  that bag's weight. They check that a repacking leaves the matching before and after it alone, and that
  a stretch which ends within the leeway does get taken for repacking, with no new bag.
- **Voids.** On random sales, plain searches check which scan a void cancels, which item a scan takes
  over, and that no alert is called false while a voided item is taken to be on the scale unaccepted.
  Examples cover when a voided item is taken to be off the scale.
- **Scales.** Tests cover which scales look wrong, and that wrong ones do get found. They check that
  nothing but a run is called not responding, that its sales are counted rightly, and that its lane
  makes no difference to what other lanes show about the catalog.
- **Catalog weights.** Tests cover the rest of what it takes to question a weight: that an item was
  bagged by itself, that there are five weighings, and that the lanes agree. They also cover the weight
  that's suggested, and that wrong weights do get found.
- **Named alerts.** Tests delete them from random logs, and check that the figures for the other alerts
  are the same as with `--not-weight`.
- **The report.** Tests cover which cause, lane and product a wait is listed under, the rankings, and
  the text and JSON that are printed.

## What's checked as it runs

The proofs are about runs that finish. As it runs, the program checks that stretches of repacking don't
overlap, that one with a new bag doesn't end in a change that's plain repacking, and that a product is
blamed only if it was scanned. It also checks any index or arithmetic that the compiler can't prove safe.
If one of these checks failed, it would stop with no report. No log is known to do that.

To prove the rules and run the tests yourself, run `stet prove --thorough` and then
`stet test --thorough --scripts`.
