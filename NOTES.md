# Notes

README.md explains the terms that are used here, and gives the main rules and the limits.

## Rules that must always hold
1. Each scanned item is matched to at most one placement.
2. Repacking adds no new item. When things come off and the same weight goes back with no scan in
   between, in any number of loads, the sale has the same items, bags and unscanned things as before.
   That goes for a repacking that ends within the leeway too. Repacking never turns unscanned weight
   into a scanned item or a bag, and leaves nothing off the scale. Only things on the scale are ever
   lifted, and only things off it are put back.
3. Matched and unexplained grams add up to the final scale reading.
4. A catalog weight is questioned only on evidence from several lanes, none of whose scales looks
   wrong. The exception is that the sales on such a scale can still decide whether the other lanes'
   weighings count, and so get a weight questioned.
5. Every alert gets one explanation, and no second of a shopper's wait is counted twice.
6. A damaged row stops the run with its line number. It never quietly changes the findings.
7. A lane that doesn't respond has no say in any catalog weight, even from its live sales, nor in
   whether a product mostly stays in the trolley. No product is blamed for a run's blank sales.
8. A void cancels at most one scan, and no scan is cancelled twice.
9. A voided item never passes as paid unless a scan takes it over: its grams aren't counted as items,
   and no alert is called false while it's on the scale unaccepted.
10. A voided scan, or one that takes an item over, is never evidence against a catalog weight or a
    scale. Which scans those are goes by the matching with the catalog's own weights.
11. A named alert is never a false alarm, and never blames a product.
12. The figures for alerts about weight are those that deleting the named alerts gives. That covers
    their explanations and waits, their rows of CAUSES, all of PRODUCTS, and the false alarms and the
    time waited on them.
13. Scanned goods that are bagged singly and in order, each within its tolerance, get a placement each,
    and are never called unscanned or a bag.
14. Extra weight that stays on the scale, or goes back, is in doubt until it's accepted.
15. A lift that leaves the scale within twice the noise of 0 leaves nothing on it. The exception is
    repacking, where rule 2 comes first: if the load that emptied the scale goes straight back, goods
    that left earlier in an unidentified load count as on the scale again.

## Other rules

### Reading
- A sale is a lane and a sale id. The same pair after more than an hour of silence is a new sale.
- Times are shown at the UTC offset of the sale's first row.
- Of rows with the same time, scans count as first, then readings, and then voids, so a change comes
  before a void if it has settled by then. Other rows keep their order, so an override doesn't end an
  alert that's logged after it.
- A quoted cell may have a line break. If it also has a whole row's commas, it's taken for two stray
  quotes with rows between them, and is damage. A file needs no final line break.
- A reading stands until the next, and a sale's last reading counts as settled.
- A search goes back over the last 100 scans, things or changes of a sale. But a repacking may be of
  any length, goods stay in doubt for any length of time, and a void, a scan that takes an item over,
  or a lift that empties the scale may reach back any distance.

### Matching
- Sales are matched again with the corrected weights before their alerts are explained. A corrected
  product fits only what's within tolerance of its listed or its corrected weight, and a blank
  tolerance is worked out from each separately.
- A weight goes to the earliest waiting scan that it fits, if more of the later placements then fit in
  order. That's judged up to where the bagging catches up, or three placements in a row fit nothing.
  If as many fit either way, a scan that's still waiting its turn beats a fresher one that's less
  close, a group that's no closer, and a load that was lifted before that scan.
- An item may be bagged just before its scan, unless a placement after the scan is left for it.
- Outside repacking, a weight that could be a put-back or a waiting scan is a put-back, unless
  something was scanned after the lift. Part of a bagful (over three things, or with a bag) doesn't
  get that benefit.
- A placement that fits two waiting scans isn't called unscanned or misweighed, whatever came between,
  unless both items later go down by themselves. But a pair of older scans doesn't displace an own bag,
  an item with no catalog weight or a load that goes back, unless that load is unscanned and the pair
  was scanned after its lift.
- A placement that fits nothing else is an item with extra weight if it's too heavy for an item that
  was just scanned, and the next change, before any scan, lifts enough to make it fit. A bump or a
  repacking may come between, and the lift mustn't fit something else on the scale. The extra is
  unscanned weight. An alert before the lift keeps the cause that the placement would have had, except
  that it still blames the item if a later scan has taken another over. One at the lift is "unscanned
  weight", unless the lift is repacking.
- A weight that fits nothing still goes to an item that was just scanned, if no closer one is left for
  it, and it's out by at most half of the item's weight, which is the corrected one if there is one.
  Its grams count as matched, but its alert isn't false.
- A scanned sku that the catalog lacks is no error. It takes the heaviest placement before the next
  scan that isn't something else's, and an alert about it is put down to "no catalog weight".
- An own bag may weigh up to 500 g before the first scan. Only a sale's first item can arrive inside
  one. A bag's grams count as matched, and are shown apart from items.
- A change of up to 24 g that fits nothing is drift. An item of up to twice the noise is too light to
  weigh.
- Nothing that has left an emptied scale is in doubt, taken over or counted until it goes back. If it
  was all paid for, and stays off, an alert at that lift is "taken off the scale". Where the lift's
  weight doesn't fit it all, it reads "lifted all that was left".
- Goods that were only found to have left when the scale was emptied go back with the load that they
  fit. An unidentified load that fits no group of them brings them all back, doubts included.

### Repacking
- A stretch of repacking has no settled weight in it that's higher than the old one, and ends where
  the scale comes closest to that. One that needs the leeway also takes in a last load of 25 g or more,
  if a thing that light may be off. If the scale doesn't come back, each change is judged by itself.
- The grams that a repacking ends out by are unexplained, even where a thing that light could have
  stayed off. Any load that goes back may be out by as much as the leeway came to, and still be named.
- Each change names the things that moved, in the order that they were first put down. If several
  groups fit, the closest and simplest is named, as far as a limited search finds it. If none does, the
  change is "something unidentified", and is still repacking.
- An unidentified lift takes an unscanned thing only if that's too heavy to have stayed. It goes back
  with the load that it fits, or else with the last.
- A load that goes back isn't a placement, so it takes no scan from an earlier one. An alert at it is
  "lifted and put back", or "unscanned weight" if it has an unscanned thing, even an accepted one.
- A scale that creeps down and up again, by 24 g or less, has drifted, if that fits no thing and
  nothing else is off the scale.
- There's neither a leeway nor a new bag if a scanned item that isn't bagged yet fits the extra weight
  or one of the changes. That includes items that fit together, and the next scan if its item was
  bagged before it. An item with no catalog weight fits nothing, and takes a bag's weight only if that
  goes down last and by itself. One that's too light to weigh can rule out a bag, but not the leeway.
  For the leeway, an item counts as bagged if it would be were the stretch repacking.
- Nor is there a leeway for loads that are packed into an own bag, or for a stretch that without it has
  nothing but drift, repacking that came back, and such packing.
- Nor is there a new bag if the extra weight fits an unscanned thing that was taken off earlier, or if
  all of the weight can be things going back, and everything then is back. A load may read 2%
  differently in another spot, so a light bag can go unseen around a heavy one. With a void in the
  stretch, it goes unseen only if goods that were lifted earlier make up its weight. Seen or not, a
  packing brings every item back, and adds nothing unscanned.
- A new bag may go down first, last or with goods in it. By itself it weighs what the scale gained, and
  with goods it weighs what the whole stretch gained. If it makes the scale heavier than before while
  something lighter is still off, the stretch takes in the loads that follow, if they fit what was
  lifted.

### Voids
- A void looks at the sale's earlier scans of its sku that aren't voided yet, and that have its grams
  if it gives any. It cancels the latest that isn't bagged, or else the latest whose item is off the
  scale, or else the latest. If there's none, it cancels nothing. It ends no wait and no repacking.
- A voided scan is matched to no placement after its void, and doesn't wait for a better one there. If
  its item was bagged, that keeps its name, and can be lifted and put back.
- Once a scan is voided with nothing bagged, it isn't the sale's first item, nor "the last scan" in an
  explanation. It still ends a wait or a repacking, and the time for a bag of up to 500 g.
- A scan takes over the item that was voided last, of those on the scale with its sku. Both need the
  same scanner grams, or none. That scan can be voided in its turn, and the item taken over again. A
  misweighed item is still in doubt for its weight once it's taken over.
- A scan that's set to take an item over isn't matched to a placement before it. If it has been all the
  same, as when the voided item came back afterward, then by rule 1 it takes nothing over.
- Where a change fits either a voided item or a paid one, the voided one is taken to be off the scale
  afterward. That's also so in place of one paid item of a group, or of a whole group, unless the later
  loads of a repacking show otherwise, and a repacking still ends with everything back. It gets no such
  favor over an own bag or an unscanned thing. If a load fits both with and without it, the closer is
  taken. What was lifted together, even a bagful, may go back without its voided items.
- A product that's scanned again while its voided item is off the scale fits what that item weighed,
  whatever the catalog says.
- "Item voided" replaces "scanned, not bagged", "too light to weigh" and "taken off the scale" where
  that scan, or all that was lifted, is voided before or after the alert. Neither it nor "voided, not
  removed" blames a product. In JSON they are `voided` and `not_removed`.
- A voided scan, and one that takes an item over, both count among their product's scans.

### Alerts
- An alert is put down to the latest goods on the scale that are in doubt. If there are none, it's the
  latest thing out of order in the 5 s before, or the last thing that happened. A bump, or a scan less
  than 3 s old, is blamed only if nothing else is.
- An override accepts the goods that are on the scale for good, and until then they are in doubt each
  time that they go back. So the return of an accepted voided item is "lifted and put back". An
  override from before a void doesn't accept its item.
- A wait that's unknown is left out of the totals.
- Alerts in one stop each show their own wait. Totals count the stop once: from its first alert about
  weight under that alert, and any time before that as "not about weight".
- Products are ranked by false alarms, and lanes by false alarms per sale.

### Named alerts
- Spaces around a code in the log are dropped, as in any cell. Those in the option aren't. A code
  that's repeated, or isn't in the log, is no error, but an empty one is a wrong option.
- A named alert is "not about weight" (`not_weight` in JSON) even if the scale doesn't respond or the
  sale has no readings. That cause comes last where causes tie, and is never a lane's main cause.
- A named alert is part of its sale, but doesn't join two sales across an hour's silence. A sale that
  opens with one is shown, and listed, as starting then. For a run and the other findings, and for a
  tie between main causes, it takes its turn by its first other row.
- A sale of nothing but named alerts is in every count of sales that's shown, but has no say in whether
  a scale drifts or is slow in a quarter of its sales.

### Findings
- Only an item that was scanned and bagged by itself is evidence, so not one that went down with extra
  weight or with a load going back. A weight too far off to match counts too, unless the product's
  scans are followed by nothing at least as often.
- After a scan whose item isn't bagged, nothing is evidence up to and including the next item that
  fits its weight. From then on, the unbagged item is taken to be in the trolley. That goes for a
  voided scan too, since its item may still be in hand, but not for one that takes an item over.
  Neither has a say in whether its product mostly stays in the trolley.
- The lanes that question a catalog weight have to be most of those that weighed it, with at least five
  weighings among them. They agree if they are within the listed weight's tolerance of the middle lane,
  or within 5% of it. Goods sold by weight are never questioned.
- A scale misreads when at least five products of 100 g or more, which are most of those that it
  weighed, are 3% or more off the same way.
- A scale drifts, or is slow to settle (10 s), if it does so in at least five sales and a quarter of
  its sales.
- For a run, each lane's sales are taken in the order that they started, with ties by sale id as text.
  A sale is *live* if any reading is further than the noise from 0. Otherwise, even with no readings,
  it's blank if a scan that isn't voided has a listed or a scanner weight of at least 100 g. Only a live
  sale breaks a run, and sales that are neither are passed over.
- "Does not respond, in 5 of 8 sales" counts the blank sales in all of the lane's runs. An alert in one
  of them that has no readings is "no scale readings". In JSON, the fault and the cause "scale not
  responding" are both `not_responding`.
