# Unexpected Item, Explained

Reads a self-checkout log, finds each settled change on the bagging scale, and matches it to the
scans. It allows for things bagged together, a shopper's own bag, an item lifted and put back,
and voids. You get an explanation and a waiting time for each alert, the products and lanes behind
the false alarms, and the catalog weights and scales that look wrong.

## Running it

    stet build                                                   # writes tmp/main
    tmp/main examples/catalog.csv examples/log.csv               # the summary, then every alert
    tmp/main examples/catalog.csv examples/log.csv --summary
    tmp/main examples/catalog.csv examples/log.csv --sale 505    # one sale, step by step
    tmp/main examples/catalog.csv - --json < examples/log.csv
    tmp/main examples/catalog.csv examples/log.csv --not-weight AGE --not-weight COUPON

The first prints, among other things:

    12 sales on 4 lanes raised 21 alerts, with 20 false alarms.
    Shoppers waited 5:45 in all, and 5:32 of that on false alarms.

    CATALOG WEIGHTS THAT LOOK WRONG
    Muesli bars (sku 1008) is listed at 190 g, but weighs about 230 g.
      From 6 weighings on lanes 1, 2 and 3.

    SCALES THAT LOOK WRONG
    Lane 4 reads 8.1% heavy, and is off on 8 of 8 products.

    2027-01-08 09:02:05  lane 2  sale 502  UNEXPECTED_ITEM  waited 0:12 for an attendant
      own bag: put down the shopper's own bag (+78 g); it weighs what a bag does

A weight has settled once it holds for `--settle` (500ms) to within `--noise` (5) grams. If your
scales report at a steady rate, `--settle` has to be longer than the gap between readings.

The exit code is 1 for a damaged row or a sale that isn't there, 2 for a wrong option or a file that
can't be read, and 3 if output was lost. A million rows take under a second, and about 80 MB. Working
out what was regrouped is slower: a million rows of nothing else, in sales of 30 things or more, take
about half a minute. That doubles with a voided item among them, and is five times as long if half
are voided. A sale that needs the leeway is matched twice or more: a million rows of short ones take
3 s, and one sale of 300,000 rows of erratic repacking takes half a minute. Sales that scan 30 items
before bagging any, with none that fits a listed weight, take about a minute for a million rows, and
longer with more items. Emptying the scale takes time and memory for each thing on it: lifting and
returning 5,000 things 2,000 times, with a scan each time, takes 7 s and 460 MB.

An explanation is the likeliest reading of the weights, and no proof of what a shopper did. A scale
can't tell an 80 g bag from 80 g of unscanned chocolate. NOTES.md has the thresholds.

## Bagging

**Scanning ahead.** When scanned items go down singly and in order, each within its tolerance, each gets
its own placement, though the scans run ahead. No own bag or unscanned weight appears.

**Two things together.** A placement that fits two scans, neither yet bagged nor voided, isn't called
unscanned or misweighed, whatever came between, unless both items later go down by themselves.

**Extra weight that's taken off.** Say a placement is too heavy for the item just scanned, and the next
change, before any scan, lifts enough to make it fit. Unless that lift fits something else on the scale,
the item is bagged, and the extra was unscanned weight that's now off. It's in doubt again if it goes
back. An alert before the lift keeps its cause, and the placement is no evidence of the item's weight.

**An emptied scale.** When a lift leaves the scale within twice the noise of 0, everything is off it,
whatever the lifts were taken for. None of it is in doubt, taken over or counted until it goes back. If
it was all paid for, and stays off, an alert at that lift is "taken off the scale". Where the lift's
weight doesn't fit it all, it reads "lifted all that was left".

## Repacking

**Things that come off and go back.** When weight comes off, and the scale comes back to within twice
the noise of what it was, with no scan and no higher settled weight in between, every change in that
stretch is repacking. However many things move, in whatever groups and order, nothing in it is a new
item, bag or unscanned weight, and afterwards everything is on the scale again as what it was. The few
grams of difference are unexplained. Each change names the things that moved, in the order that they
were first put down. An alert at the return of an unscanned thing says "unscanned weight", and the
others say "lifted and put back". But goods that fit no scan are blamed first, for as long as they are
on the scale and no attendant has accepted them.

**Ending a few grams out.** The scale has also come back if it ends within 24 g of its old weight,
either way, and that's at most 2% of the most that was off at once. The difference is unexplained, even
where a thing that light could have stayed off. There's no such leeway if a scanned item that isn't
bagged yet fits the extra weight or one of the changes, or if the loads are part of a packing into an
own bag. An item that's too light to weigh doesn't deny it.

**Packing into an own bag.** Such a stretch that ends 25 to 150 g heavier is the same repacking plus
one own bag, whether the bag goes down first, last or with goods in it. That doesn't apply if a
scanned item that isn't bagged yet fits the extra weight or one of the changes, or if all of the
weight can be things going back. A load may read 2% differently in another spot, so a light bag can
go unseen around a heavy load. Whether or not its bag is seen, a packing brings every item back, and
adds nothing unscanned.

If the scale doesn't come back, as when a full bag goes to the trolley, each change is judged by
itself.

## Voids

A void looks at the sale's earlier scans of its sku that aren't voided yet, and that have its grams if
it gives any. It cancels the latest that isn't bagged, or else the latest whose item is off the scale,
or else the latest. If there's none, it cancels nothing. It ends no wait, and doesn't interrupt a
repacking.

A voided scan is matched to no later placement. If its item was bagged, that keeps its name, and can be
lifted and put back. Where a change fits either a voided item or a paid one, the voided one is taken to
be off the scale afterward, though a repacking still ends with everything back. If it ends the sale on
the scale, its grams are unexplained. A scan with the same sku and scanner grams *takes over* the item
voided last of those on the scale, which is then paid for again.

There are two causes for voids, and neither blames a product.
- "item voided" (`voided` in JSON) is a false alarm. It replaces "scanned, not bagged", "too light to
  weigh" and "taken off the scale" where that scan, or all that was lifted, is voided before or after
  the alert.
- "voided, not removed" (`not_removed`) isn't one. From its void on, an item is in doubt whenever it's
  on the scale, until an override accepts it there or a scan takes it over.

Neither a voided scan nor one that takes an item over is a weighing, and a voided scan doesn't make its
sale blank. Both count among the product's scans.

## A scale that doesn't respond

Each lane's sales are taken in the order that they started, with ties by sale id as text. A sale is
*live* if any reading is further than the noise from 0. Otherwise, even with no readings, it is *blank*
if it scans an item whose listed or scanner weight is at least 100 g. Other sales are passed over. Five
or more blank sales with no live sale between them are a *run*.

A lane with a run is among the scales that look wrong, as in "Lane 2 does not respond, in 5 of 8
sales." That counts the blank sales in all its runs. Their alerts are "scale not responding", which is
a false alarm and blames no product, though a sale with no readings keeps "no scale readings". In JSON
the fault and the cause are both `not_responding`.

## Alerts that aren't about weight

Lanes also stop for age checks and coupons. `--not-weight CODE` names such an alert's code, by its exact
spelling. It may be given several times, and with any other option. A code that's repeated, or isn't in
the log, is no error, but an empty one is a wrong option.

A *named alert* reads "not about weight: the lane stopped for another reason" (`not_weight` in JSON),
whatever the scale shows, and even if it doesn't respond or the sale has no readings. It is no false
alarm, blames no product, and is never a lane's main cause. Its wait ends as any alert's does. It counts
among the alerts and the waiting, and comes last where causes tie.

The other alerts' explanations and waits, the other rows of CAUSES, all of PRODUCTS, and the false alarms
and the time waited on them, are what deleting the named alerts' rows would give. So in a stop that has
both kinds, only the time before the first alert about weight counts as "not about weight". And though a
named alert is part of its sale, it doesn't change that sale's place in a run, or join two sales across
an hour's silence.

## Limits

- An override for an age check, or any other named alert, also accepts the goods on the scale.
- A named alert that's all that breaks an hour's silence goes with the later sale. Rows at 9:00 and
  10:20, with an age check at 9:40, are two sales, and the check waits for the next override or scan in
  the second. Without `--not-weight` they're one sale.
- If the load that emptied the scale goes straight back, that's repacking, so goods that left earlier
  in an unidentified load count as on the scale again.
- An item that goes down more than 100 scans after its own isn't matched to it.
- A scanned item that's left in the trolley can excuse extra weight that goes down with a later item, if
  that's about what it weighs.
- Weight can't tell repacking from a swap for other goods of the same weight.
- Regrouped loads that end outside the leeway, and aren't a bag, may still be called unscanned.
- The 2% allowed to a heavy load can hide light goods. Weight that goes on and off inside a repacking
  goes unnoticed.
- Light goods that are bagged after their void can pass for an own bag.
- A lift doesn't favor an item that's voided only afterward. If beans (500 g) and soup (505 g) are
  bagged, 505 g comes off and the beans are then voided, the soup is taken to have been lifted, and the
  beans are "voided, not removed".
- A swap for a voided item counts as repacking. If voided beans come off, and soup that was scanned
  earlier goes down within twice the noise of their weight, the beans are taken to have gone back.
- Lanes, sales and skus are compared by spelling, so lanes "1" and "01" are two lanes.
- Repeated rows count twice, and a log cut off in its last cell can't be detected.
- A product that's nearly always bought first, and put down inside an own bag, may have its weight
  questioned.

## The input

Both files are CSV with a header in lower case. Other columns than these are ignored. Weights are
whole grams, up to a million.

The **catalog** has `sku`, `name`, `grams` and, if you like, `tolerance`. `grams` includes the
packaging, and is blank for loose produce. The tolerance is in grams, and if it's blank it is 5%, and
at least 10 g. If a weight is questioned, the product fits only what's within tolerance of the listed
figure or of the corrected one, and a blank tolerance is worked out from each separately.

The **log** has `time`, `lane`, `sale`, `event`, `sku`, `grams` and, if you like, `code`. Times are
like `2027-01-08T09:30:00.250+11:00`, and the rows may be in any order. Every alert is explained by the
scale, unless `--not-weight` names its code.

| `event` | Also needs |
|-|-|
| `scan` | `sku`, and `grams` if the item was weighed at the scanner |
| `void` | `sku`, and if you like the `grams` of the scan that it's for |
| `reading` | `grams`: all that's on the bagging scale, which is zeroed as the sale starts |
| `alert` | nothing. `code` is the lane's own name for it, which is shown, and which `--not-weight` goes by |
| `override` | nothing |

## What's proved

These rules are about the program's own account of each sale. They keep that account consistent, but
don't prove that it's what the shopper did. In particular, what it takes to be on the scale can be wrong:
a load that's lifted and can't be identified leaves its goods counted as on the scale, until the scale is
emptied.

**Matching**
- A scanned item is matched to at most one placement, and its grams are counted at most once.
- Only things that were put down are counted, and each keeps its kind and weight. So what was taken for
  unscanned stays so.
- Only things on the scale are lifted, and only by a loss. Only things off it are put back, and only
  by a gain. No change lifts or puts back the same thing twice.
- In each sale, the grams of items, own bags and unexplained weight add up to the final reading.
  Unexplained weight is whatever is left over. It may be negative, by kilograms after an unidentified
  lift, and then the items' grams are too high.
- Outside repacking, a lift that leaves the scale within twice the noise of 0 leaves nothing on it.
- Outside repacking, new things that go down with nothing put back weigh exactly what the scale gained.
- The settled changes add up to the final reading, give or take the noise. Each is accounted for once,
  and each but a bump brings the total to a weight that the scale really read.

**Repacking**
- Lifting never adds an item. Nor does putting the same weight straight back, to within twice the
  noise, if nothing was scanned in between.
- If weight comes off and the scale comes back with no scan, in any number of loads, no change in that
  stretch adds anything. It has to end within twice the noise of its old weight. Until then, every
  settled weight has to be lighter than the old one, and further from it than that end.
- Those stretches, and all others that are taken for repacking, have no scan in them. They end with
  every thing just where and what it was before. Where one lies inside another, that's at the end of
  the outer one.
- A repacking adds nothing but one own bag at most. With a new bag, it ends at most 150 g heavier.
  Without, it ends within twice the noise, or else within 24 g and 2% of the most that was off.

**Voids**

A scan is "voided" here if the program found that a void cancels it. Finding that is only tested.
- A void cancels at most one scan, and no scan is cancelled twice.
- A voided scan is matched to no placement that settles after its void, and a scan that takes an item
  over is matched to none at all.
- A voided item's grams are counted as items only if it's taken over by a scan that isn't voided too.
  A scan takes over at most one item.
- A voided scan, or one that takes an item over, is never evidence of what a product weighs. That goes
  by a matching with the catalog's own weights. The report matches again with the corrected ones, and
  so could show another scan as the voided one.
- A voided scan doesn't make its sale blank.

**Scales that don't respond**
- A lane with a run is found not to respond, and is never one of the lanes on which a catalog weight is
  questioned. Putting its sales in order, which a run depends on, is only tested.
- No alert in a run's blank sales blames a product. Each but a named alert is the false alarm "scale
  not responding", or is "no scale readings" if its sale has none.

**Catalog weights**
- A weight is questioned only on three or more different lanes, none of whose scales is reported as
  wrong. Each of those lanes has a sale in which the product was scanned, not by weight, and the scale
  gained a weight outside the catalog's tolerance before the next scan.
- That holds for the sku, listed weight and lanes that go into the report and the JSON.
- That leaves a gap: the sales on a scale that's reported as wrong can still decide whether the other
  lanes' weighings count, and so get a weight questioned.

**Alerts and waits**
- Each of a sale's alerts gets exactly one explanation.
- A wait lasts until the next override or the first scan at a later time, and is unknown only if
  there's neither. Each moment of a sale's waits is counted exactly once, however many alerts were open.
- The total wait, and that on false alarms, are the sums of what's counted. The causes' waits add up
  to the total, and so do the lanes'. The products' come to no more. That's before rounding, and for
  totals under 36,000 years.

**Named alerts**
- A named alert is "not about weight", is no false alarm and blames no product. That cause is never a
  main cause. Picking those alerts out by their codes is only tested.
- A named alert takes no waiting time from its sale's alerts about weight. Each of those counts in
  full, unless an earlier one about weight waits for the same end.

**Reading and printing**
- Nothing is printed to standard output once a row of either file has been refused.
- Sorting the accepted rows into sales keeps their number, and puts each sale's rows in time order.
  Each sale is reviewed once.

## What's only tested

- Parsing the files, and so which rows are refused and that each of the others is added. Also where one
  sale ends and another begins, the order of the sales, and that of rows with the same time.
- When a weight counts as settled, which item or cause is chosen, and so whether an alarm is false.
- On drawn shoppers whose true story is known:
  - items that go down singly and in order each get their own placement;
  - nothing is in doubt on an emptied scale, even in a repacking, and a load that goes back brings what
    was in it;
  - two scans that fit a placement are bagged together;
  - extra weight that comes off clears the shopper, is no weighing, and is in doubt if it goes back;
  - a corrected product fits just what's within tolerance of either figure;
  - a packing brings every item back, and adds nothing unscanned.
- Which things a repacking moved, when a heavier stretch is taken for an own bag, and that bag's weight.
  Also that a repacking leaves the matching before and after it alone, and that a stretch which ends
  within the leeway does get taken for repacking, with no new bag.
- Which scan a void cancels, which item a scan takes over, and that no alert is called false while a
  voided item is taken to be on the scale unaccepted. Those are checked against plain searches, on
  drawn sales. Also when a voided item is taken to be off the scale.
- That nothing but a run is called not responding, the count of its sales, and that its lane makes no
  difference to what other lanes show about the catalog.
- The rest of what it takes to question a weight: that an item was bagged by itself, the five
  weighings, that the lanes agree, and the weight that's suggested. Also which scales look wrong, and
  that wrong weights and scales do get found.
- That with `--not-weight`, the figures for the other alerts are what deleting the named ones gives.
  That's checked by deleting them, on drawn logs.
- Which cause, lane and product a wait is listed under, the rankings, and turning the results into
  text and JSON.

On simulated days of 400 sales, the planted faults are found and no others, and at least 19 alerts in
20 get their true cause. It hasn't been tried on a real store's log.

## What's checked as it runs

The proofs are about runs that finish. If one of these checks failed, the program would stop with no
report. No log is known to do that.

- Stretches don't overlap, and one with a new bag doesn't end in a change that's plain repacking.
- A product is blamed only if it was scanned.
- Indexes and arithmetic that the compiler can't prove safe.
