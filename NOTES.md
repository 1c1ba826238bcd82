# Notes

## Open questions
- What is on the scale if the load that emptied it goes straight back, and an earlier, unidentified one
  doesn't? In `-3700 -480 +480`, the last two changes are a repacking, and by rule 2 that leaves the
  sale as it was before them. So the goods in the 3,700 g count as on the scale again. We kept rule 2.

## Rules that must always hold
1. Each scanned item is matched to at most one placement.
2. Repacking adds no new item. When things come off and the same weight goes back with no scan in
   between, in any number of loads, the sale has the same items, bags and unscanned things as before.
   So does a repacking that ends within the leeway: 24 g, and 2% of the most that was off at once.
   Repacking never turns unscanned weight into a scanned item or a bag, and leaves nothing off the
   scale. Only things on the scale are ever lifted, and only things off it are put back.
3. Matched and unexplained grams add up to the final scale reading.
4. A catalog weight is questioned only on evidence from several lanes, and never on the word of a
   scale that looks wrong.
5. Every alert gets one explanation, and no second of a shopper's wait is counted twice.
6. A damaged row stops the run with its line number. It never quietly changes the findings.
7. A scale that doesn't respond is never evidence against a catalog weight, and no product is blamed
   for a run's blank sales.
8. A void cancels at most one scan, and no scan is cancelled twice.
9. A voided item never passes as paid unless a scan takes it over: its grams aren't counted as items,
   and no alert is called false while it's on the scale unaccepted.
10. A voided scan is never evidence against a catalog weight or a scale.
11. A named alert is never a false alarm, and never blames a product.
12. The figures for alerts about weight are those that deleting the named alerts gives.
13. Without `--not-weight`, every alert is taken to be about weight, whatever its code.
14. Scanned goods that are bagged singly and in order, at their listed weights, are never called
    unscanned or a bag.
15. An empty scale holds nothing.
16. Extra weight that stays on the scale, or goes back, is in doubt until it's accepted.

## Other rules
Reading
- A sale is a lane and a sale id. The same pair after more than an hour of silence is a new sale.
- Times are shown at the UTC offset of the sale's first row.
- Of rows with the same time, scans count as first, then readings, and then voids. Otherwise they keep
  their order, so an override doesn't end an alert that's logged after it.
- A quoted cell may have a line break. If it also has a whole row's commas, it's taken for two stray
  quotes with rows between them, and is damage.
- A file needs no final line break.
- A reading stands until the next, and a sale's last reading counts as settled.
- A scanned sku that the catalog lacks is no error. It takes the heaviest placement before the next
  scan that isn't something else's, and an alert about it is put down to "no catalog weight".

Matching
- If the scale doesn't come back, a weight that could be a put-back or a waiting scan is a put-back,
  unless something was scanned after the lift. Part of a bagful (over three things, or with a bag)
  doesn't get that benefit.
- A weight that fits nothing still goes to an item that was just scanned, if it's within half of that
  item's weight and no closer one is left for it. Its grams count as matched, but its alert isn't
  false.
- A pair of older scans is a last resort. It doesn't displace an own bag, an item with no catalog weight
  or a load that goes back, unless that load is unscanned and the pair was scanned after its lift.
- Extra weight is looked for only in a placement that fits nothing else, and a bump or a repacking may
  come before its lift. An alert at that lift is "unscanned weight", unless the lift is repacking.
- An item may be bagged just before its scan, unless a placement after the scan is left for it.
- A weight goes to the earliest waiting scan that it fits, if more of the later placements then fit in
  order. That's judged up to where the bagging catches up, or three placements in a row fit nothing.
- If as many fit either way, a scan that's still waiting its turn beats a fresher one that's less close,
  a group that's no closer, and a load that was lifted before that scan.
- Goods that were only found to have left when the scale was emptied go back with the load that they
  fit. An unidentified load that fits no group of them brings them all back, doubts included.
- An own bag is 25 to 150 g, or up to 500 g before the first scan. Only a sale's first item can arrive
  inside one. A bag's grams count as matched, and are shown apart from items.
- A change of up to 24 g that fits nothing is drift. An item of up to twice the noise is too light to
  weigh.
- A search goes back over the last 100 scans, things or changes of a sale. A stretch of
  repacking may be of any length, and goods stay in doubt for any length of time. A void, a scan that
  takes an item over, or a lift that empties the scale, may reach back any distance.

Repacking
- A stretch ends where the scale comes closest to its old weight. A bump in it is still a bump. One
  that needs the leeway also takes in a last load of 25 g or more, if a thing that light may be off.
- A stretch gets no leeway if, without it, there's nothing in it but drift, repacking that came back,
  and packing into an own bag. An item counts as bagged if it would be were the stretch repacking.
- Any load that goes back may be out by as much as its stretch's leeway came to, and still be named.
- A scale that creeps down and up again, by 24 g or less, has drifted, if that fits no thing and
  nothing else is off the scale.
- If a bag goes down first, and the scale is heavier than before while something lighter is still off,
  the stretch takes in the loads that follow, if they fit what was lifted.
- The scans that "fit" a change, and so rule out a bag or the leeway, include items that fit together,
  and the next scan if its item was bagged before it. An item with no catalog weight fits nothing, and
  takes a bag's weight only if that goes down last and by itself. One that's too light to weigh can
  rule out a bag, but not the leeway.
- If several groups of things fit a change, the closest and simplest is named, as far as a limited
  search finds it. If none does, the change is "something unidentified", and is still repacking.
- An unidentified lift takes an unscanned thing only if that's too heavy to have stayed. It goes back
  with the load that it fits, or else with the last.
- A new bag that goes down by itself weighs what the scale gained. With goods in it, it weighs what
  the whole stretch gained.
- A bag goes unseen only if everything then goes back. With a void in the stretch, it goes unseen only
  if goods that were lifted earlier make up its weight.
- Extra weight that fits an unscanned thing that was taken off earlier isn't a bag.
- A load that goes back isn't a placement, so it takes no scan from an earlier one, and is no evidence
  of what an item weighs.

Voids
- A change comes before a void if it has settled by then.
- A scan takes an item over only if both have the same scanner grams, or neither has any. That scan
  can be voided in its turn, and the item taken over again.
- A scan that's set to take an item over isn't matched to a placement before it. If it has been all the
  same, as when the voided item came back afterward, then by rule 1 it takes nothing over.
- A scan doesn't wait for a better placement that comes after its void.
- Once a scan is voided with nothing bagged, it isn't the sale's first item, nor "the last scan" in an
  explanation. It still ends a wait or a repacking, and the time for a bag of up to 500 g.
- A voided item is also taken to be off the scale in place of one paid item of a group, or of a whole
  group, unless the later loads of a repacking show otherwise. It gets no such favor over an own bag or
  an unscanned thing. If a load fits both with and without it, the closer is taken.
- What was lifted together, even a bagful, may go back without its voided items.
- A product that's scanned again while its voided item is off the scale fits what that item weighed,
  whatever the catalog says.
- An override accepts a voided item for good, so its later return is "lifted and put back". One from
  before the void doesn't count.
- A misweighed item is still in doubt for its weight once it's taken over.

Alerts
- A false alarm is an alert at which, as far as weight can tell, all the goods on the scale had been
  scanned or accepted. So a scanned item that's left in the trolley is one, and an item that's bagged
  before its scan isn't. Nor is an alert at the return of an unscanned thing, even an accepted one.
- An alert is put down to the latest goods on the scale that fit no scan so far: unscanned, of the
  wrong weight, voided, or not scanned yet. An override accepts those that are on the scale, for good.
- So a misweighed item that goes back before any override is no false alarm.
- If there are no such goods, it's the latest thing out of order in the 5 s before, or the last thing
  that happened. A bump, or a scan less than 3 s old, is blamed only if nothing else is.
- A wait ends at the next override or scan. If there's neither, it is unknown, and left out of totals.
- Alerts in one stop each show their own wait. Totals count the stop once: from its first alert about
  weight under that alert, and any time before that as "not about weight".
- Products are ranked by false alarms, and lanes by false alarms per sale.

Named alerts
- Spaces around a code in the log are dropped, as in any cell. Those in the option aren't.
- A sale that opens with a named alert is shown, and listed, as starting then. For the findings, and
  for a tie between main causes, it takes its turn by its first other row.
- A sale of nothing but named alerts is in every count of sales that's shown, but has no say in whether
  a scale drifts or is slow in a quarter of its sales.

Findings
- Only an item that was scanned and bagged by itself is evidence. A weight too far off to match counts
  too, unless the product's scans are followed by nothing at least as often.
- After a scan whose item isn't bagged, nothing is evidence up to and including the next item that
  fits its weight. From then on, the unbagged item is taken to be in the trolley. That goes for a
  voided scan too, since its item may still be in hand, but not for one that takes an item over.
  Neither has a say in whether its product mostly stays in the trolley.
- A catalog weight is questioned when at least three lanes, which are most of those that weighed it,
  agree on another weight over at least five weighings. Goods sold by weight are never questioned.
- A scale misreads when at least five products of 100 g or more, which are most of those that it
  weighed, are 3% or more off the same way.
- A scale drifts, or is slow to settle (10 s), if it does so in at least five sales and a quarter of
  its sales.
- A lane that doesn't respond has no say in any catalog weight, even from its live sales, nor in
  whether a product mostly stays in the trolley.
- If a scan has both a catalog weight and a scanner weight, either can make its sale blank.
- Sales are matched again with the corrected weights before their alerts are explained. Which scans
  are voided, and so are no evidence, goes by the first matching.
