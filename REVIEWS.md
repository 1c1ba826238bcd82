# Reviews

## 2027-01-08, of 9703b8f

**Tried**, on the built program: about 130 sales by hand; 13,000 drawn shoppers whose true story was
known; days with planted catalog and scale faults; odd CSV, times and options; a cut file, a link, and
the report piped back in. 55,000 erratic sales at seven noise settings gave no panic, and with
`--not-weight` they always agreed with deleting the rows. One erratic sale of 665,000 rows took 30 s.

Sales are written as for `sale_of` in src/helpers.tests, with rows 2 s apart: a word is a scan, `+500` a
change on the scale, `!` an alert and `ok` an override. The catalog has milk 2,000 g, rice 1,000, bread
700, beans 500, soup 520, choc 200, nuts 160, tea 120, gum 40 and water 15,000, with blank tolerances.

### Bugs, worst first

**1. Goods are said to be on a scale that has been emptied, so honest shoppers are blamed.** Six items
are packed into two bags, and both bags go to the trolley. The scale then reads 0. Call this START:

    milk +2000 choc +200 rice +1000 tea +120 bread +700 nuts +160 -3700 -480

| Input | Right answer | The program |
|-|-|-|
| `START void:rice !` | a false alarm | "voided, not removed: voided rice, but it is on the scale" |
| `START void:rice rice +1000 !` | the new scan's rice is put down | "already on the scale", and then "unscanned weight" for the 1,000 g |
| `START !` | a false alarm, and 0 g of items | "unknown weight lifted", not false; items 4,180 g, unexplained -4,180 g |
| `+1200 -700 -500 milk +2000 +80 !` | "own bag", a false alarm | "unscanned weight", for 1,200 g that came off before the milk |

An empty scale holds nothing. By README.md, goods are blamed, and a voided item is in doubt or taken
over, only while on the scale. By NOTES.md, an alert is false if all the goods on the scale were scanned.
Of 1,000 drawn sales of 6 to 14 items, with one voided and then all lifted in two loads, 138 were
"voided, not removed" at a reading of 0.

**2. Two scanned things that are bagged together are called unscanned, or misweighed.** SPEC.md allows
for two things bagged together. In each sale here, everything is scanned and weighs just what's listed.
So each alert should be a false alarm, "bagged together", with every scan matched.

| Input | The program |
|-|-|
| `beans rice bread +700 choc +200 +1500 !` | "unscanned weight"; beans and rice are "never matched" |
| `bread milk beans choc rice tea +2700 ! ok +700 +1120` | "weight doesn't fit scan", which blames milk; beans and choc are "never matched" |
| `beans rice +1500 ! ok +500 beans` | "weight doesn't fit scan", which blames rice; the second beans are "never matched" |

The first is right if beans and rice go down one at a time. Of 1,000 drawn sales that scan six items and
then bag them in ones and twos, 12 ended with an alert that wasn't called false.

**3. A scale that looks wrong can get a correct catalog weight questioned.** Lanes 1, 2 and 3 each have
two sales of `water +80` (an own bag) and three of `water`. The water stays in the trolley, and rightly
nothing is questioned. Now add four sales on lane 4:

    milk +3200 rice +1600 bread +1120 beans +800 water +24000

The report should only gain "Lane 4 reads 60.0% heavy", since by rule 4 of NOTES.md a weight is never
questioned on the word of such a scale. It also gains "water (sku water) is listed at 15,000 g, but
weighs about 80 g. From 6 weighings on lanes 1, 2 and 3."

### For the owner to decide

Each was seen, and could hurt, but is a stated limit or could be meant. The weightiest come first.

- **Jitter of ±4 g makes every lane "drift"** at the usual `--noise 5`, and then no catalog weight is
  questioned. Six such lanes hid a 190 g product that weighs 230 g, which ±2 g didn't. Nothing says
  that `--noise` has to cover the whole swing.
- **Unpaid goods can pass for an own bag,** with a false alarm: `milk +2000 gum void:gum +40 !`. So can a
  voided item that was seen to come off: `milk +2000 tea +120 void:tea -120 rice +1000 -1000 +1120 !`.
- **Other unpaid goods that go unseen:** `water +15000 -15000 +15300 !` is "lifted and put back", and
  `milk +2000 +900 !AGE ok . +80 !` ends in a false alarm, since the age check accepted the 900 g.
- **Honest loads that are called unscanned or misweighed:**
  - two items in an own bag, `beans rice +1580 !`, which blames rice;
  - three of four, `beans beans beans beans +1500 ! +500`;
  - two that go back together after a scan, `rice +1000 beans +500 -1000 -500 choc +200 +1500 !`;
  - a regrouping that ends 65 g light, `milk +2000 rice +1000 bread +700 choc +200 -3900 +2700 +1135 !`.
- **The wrong twin is taken to have left:** `beans +500 soup +505 -505 void:beans !` is "voided, not
  removed", and `beans +500 +505 -500 rice +1000 +80 !` is "unscanned weight".
- **Faults that are put in the wrong place.** A scale stuck at 37 g is live, so milk took all 8 of its
  false alarms. A common product listed at 200 g that weighs 20 g had all six lanes reported as
  drifting, and wasn't questioned. Six sales of `rice +1080`, in an own bag, had rice questioned.
- **The open question in NOTES.md.** An age check 30 s after a sale's last row, whose id is used again
  just over an hour after that row, goes with the next shopper, and adds a wait of 59:50.
- **A sale of nothing but named alerts lowers its lane's "false per 100",** from 100.0 to 50.0 in a log
  of two sales. Deleting the rows wouldn't, and the lanes are ranked by that figure.
- **Damage with no warning.** Lanes "1", "01" and "001" count as the three that question a weight. A log
  that's given twice doubles its alerts and scans. A last reading of 2000 that's cut to 200 is accepted.
- **README.md's "under a second, and about 80 MB"** for a million rows depends on the log. A million
  rows in sales of ten, with two alerts each, took 2 s and 250 to 370 MB.

## 2027-01-08, a second review, of 26ba32e

The code is as it was for the review above, whose findings aren't repeated. The notation is the same.

**Tried**, on the built program: about 110 sales by hand; 31,500 drawn honest shoppers, with unlisted
skus, weighed produce, corrected catalog weights and a heavy scale, alone and in pairs; 4,000 with
bouncing readings, logged both on change and ten times a second; faults that begin part way through a
log; other encodings, line ends and stray quotes; 8,000 lanes, a catalog of 300,000, and one sale id for
a whole log. Shuffling the rows changed no answer, nothing panicked, and no run took over 13 s.

### Bugs, worst first

**1. A shopper who scans the next item as the last goes down is accused of unscanned goods.** Here
everything is scanned first, is bagged by itself and in order, and weighs just what's listed.

| Input | Right answer | The program |
|-|-|-|
| `milk water +2000 choc +15000 tea +200 +120 !` | a false alarm, and 17,320 g of items | "unscanned weight"; the 15,000 g is "water and choc", and the 200 g is unexplained |
| `rice milk +1000 gum +2000 tea +40 ! +120` | the 40 g is the gum | "own bag"; the 2,000 g is "milk and gum" |

By NOTES.md, an alert is false if all the goods on the scale had been scanned. The first sale goes just
as wrong if each item lands 0.2 s *before* the next scan, and bounces until 0.2 s after it. Of 1,000
drawn baskets of ten exact items (40 g to 2.5 kg), bagged one scan behind, 319 gained an own bag that
wasn't there, and 49 ended in an alert that wasn't called false. Bagged after each scan, none did.

**2. Once a catalog weight is corrected, weights that are far from both figures fit it.** Flour is listed
at 100 g and ham at 5,000 g, with blank tolerances. Lanes 1, 2 and 3 each have two sales of `flour +1000`
and two of `ham +500`, so the report rightly finds that they weigh 1,000 g and 500 g. Now add:

| Input | Right answer | The program |
|-|-|-|
| `milk +2000 ham +700 !` | "weight doesn't fit scan", and no false alarm | a false alarm, "wrong catalog weight", though 200 g is unpaid |
| `milk +2000 flour +60 +1000 !` | an own bag and then the flour, a false alarm | the 60 g is the flour, and the 1,000 g is "unscanned weight" |

700 g is 40% over the ham's true weight, and 60 g is 40% under the flour's listed one, where README.md
allows 5%. NOTES.md says that sales are matched again with the corrected weights. With those weights
in the catalog file, the program gives both right answers.

**3. Taking the extra weight off doesn't clear the shopper.** An item goes down with something else,
which comes off again at the alert. The scale then holds just what was scanned, to the gram.

| Input | The program, at the last alert |
|-|-|
| `milk +2000 rice +1300 ! -300 beans +500 +80 !` | "weight doesn't fit scan", which blames rice |
| `milk +2000 rice +1900 ! -900 beans +500 +80 !` | the same, and rice is "never matched" |

The last alert should be the false alarm "own bag", as it is in `milk +2000 rice +1000 +900 -900 beans
+500 +80 !`. A hand that rests on the rice for 0.6 s does the same harm. This is akin to the first
review's bug 1, but no whole thing that the program knows of is lifted, so try a cure on both.

**4. More sales that show a wrong catalog weight make the finding vanish.** Eggs are listed at 70 g.
Lanes 1, 2 and 3 each have two sales of `milk +2000 eggs +700 ! ok`, and the report says that eggs weigh
about 700 g, with 6 false alarms. Now give each lane two more, whose shoppers void the eggs and try again:

    milk +2000 eggs +700 ! -700 void:eggs eggs +700 ! ok

The finding should stand. By NOTES.md, such weights count unless the product's scans are followed by
nothing at least as often, and here every scan is followed by 700 g. The program questions no weight,
and calls none of the 18 alerts false.

### For the owner to decide

Each was seen, and could hurt, but is a stated limit or could be meant. The weightiest come first.

- **A scale that goes wrong part way through a log isn't found** until that's most of the log. A lane
  with 11 good sales, and then 10 that read 10% heavy, isn't reported. Its 50 alerts blame five products,
  and none is false. With 10 and 11 it's found. So a week's log can hide a scale that broke on Friday.
- **Light bags make every lane "drift".** Where shoppers start with a 20 g bag, all three lanes were
  reported, and choc that weighed 240 g in all 15 sales wasn't questioned.
- **An item with no catalog weight excuses any goods.** With `avo` as such an item, `milk +2000 avo rice
  +1000 +5000 !` and `milk +2000 avo +200 -200 +900 !` are false alarms. A coupon that's logged as a scan
  does the same. So does a catalog whose skus all have a leading 0 that the log's lack, with no warning.
- **It also gets honest shoppers blamed.** `milk +2000 avo beans +700 !` blames beans, `milk +2000 avo
  +500 ! ok beans` is "bagged before its scan", and `milk +2000 tea +120 void:tea -120 avo +125 !` is
  "voided, not removed".
- **A repeat alert after an override isn't false,** as in `milk +2000 +900 ! ok !`. One line of NOTES.md
  allows that ("the last thing that happened"), but its definition of a false alarm counts accepted goods.
- **Goods that are paid for afterward stay in doubt,** so later alerts aren't false. That's so for two
  things bagged before their scans, `milk +2000 +500 +1000 beans rice . . +80 !`, and for produce that's
  keyed wrongly and corrected on the scale, `milk +2000 pears=900 +900 void:pears apples=900 . !`, where
  `=900` is the scanner's grams.
- **`--not-weight` does nothing, with no warning, if the log has no `code` column,** as when that's
  headed `alert_code`.
