# Notes

## Open questions
- SPEC.md gives no file formats. The two CSV files in README.md are our own, so a real export will
  need converting.
- How many lanes are "several"? We take three.
- Does the log hold alerts that aren't about weight, such as age checks? We assume not, and explain
  every alert by the scale.

## Rules that must always hold
1. Each scanned item is matched to at most one placement.
2. Repacking adds no new item.
3. Matched and unexplained grams add up to the final scale reading.
4. A catalog weight is questioned only on evidence from several lanes, and never on the word of a
   scale that looks wrong.
5. Every alert gets one explanation, and no second of a shopper's wait is counted twice.
6. A damaged row stops the run with its line number. It never quietly changes the findings.
