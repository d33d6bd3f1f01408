# Reviews

## 2027-01-07, at 71386c9

**No bug found.**

### What I tried
- **A model of my own,** in floating point, against the built library on about 17,000 drawn seasons,
  with up to 12 stages, 7 layers, several storms and sightings. Every day's warmth and every refusal
  agreed. The widest gap in a harvest was 289 kg of 132,000. That was rounding to a micrometer, on a
  day with 0.1 mm of evaporation and a dry root zone.
- **About 2,300 forecasts,** with tied, empty and short outlooks, against assessments of the joined
  seasons. The outcomes, days of ripening, means, ranges and `NotRipe` were all exact.
- **Every stage seen on every day** of the wet summer. Each was refused or gave 132,000 kg.
- **Bad input from C:** each number of the field, the crop and a day out of range, tables out of
  order, and bad weights and sightings. All were refused.
- **Memory,** under valgrind: results used after the caller's soil was freed, `NotRipe` with no
  heap, and repeated refusals. Nothing leaked or dangled.
- **Size:** the largest field with 1,000 outlooks of weight 1,000 is exact. 1,000 outlooks of 429
  days take 0.5 s, and time grows in step with the days.
- **The sample caller:** CRLF, a byte-order mark, no last newline, near-miss words and numbers,
  links, a full disk, and its own report as input. Each was read rightly or refused, except as in 7.

### For the owner to decide
These follow the rules as written, but could hurt a user. They use the sample field and maize. The
wet summer is the sample's weather with 20 mm of rain every day, and without its storm.

1. **A true sighting of a crop that's behind is refused** (the open question in NOTES.md). In the
   wet summer, lose 80% of the leaves on day 72, with stretching seen that day. It's refused, and
   the message names no day. Dropping the sighting charges 46% for good, and 99,260 kg to hail.
   Giving it for day 71 too, when nobody looked, charges 28% and 90,184 kg, once days are added so
   that it ripens.
2. **A sighting that's far ahead is never questioned.** The warmth has the sample denting from day
   113. "denting" on day 76 cuts the hail loss from 34,158 kg to 13,397. On the day of sowing it's
   accepted too, and the dry-weather loss goes from 22,431 kg to 0. All the yield that's skipped is
   earned on that one day's leaves and water.
3. **A marker for a missing reading can pass as weather.** An evaporation of 0 on the sample's days
   79 to 88 raises the hail loss from 34,158 kg to 47,920, and 99.9 mm of rain on day 80 to 40,783.
   A sighting makes one such day count for more. With denting seen on day 90, the hail loss is
   30,377 kg, or 45,313 if that day's evaporation is 0.
4. **A dry field can be charged for leaves that it never regrew,** since the charts go by the
   watered twin. Keep only the top 150 mm of soil, with no rain on days 40 to 70 of the wet summer.
   Lose 80% of the leaves on day 62, and 50% on day 70. The field regrows 0.002% between them, yet
   they take 38.7% for good, where one storm of 90% takes 36%. Rule 9 in NOTES.md reads as if those
   were equal.
5. **An earlier storm changes what a later one costs.** In the wet summer, losing every leaf on day
   76 costs 129,500 kg, but only 110,509 if they'd already gone on day 70. The owner has accepted
   that. It can go the other way too. If silking's leaf chart reached 100% at 90%, then after 95% on
   day 70, a storm of 1% on day 76 takes all 26,014 kg that are left.
6. **The top layer's thickness moves the dry-weather loss.** It's 22,431 kg in the sample, and
   17,226 if the same ground is given with its top 50 mm as a layer of their own.
7. **The caller can't tell that a file is cut short or repeated,** and exits with 0.
   - With 86 days known, the sample as the one outlook gives a hail loss of 34,158 kg. Adding a copy
     that ends on day 100 gives 27,560, and says only that 1 of 2 years didn't ripen.
   - A whole copy whose lines end in a bare CR is read as one long note, so as a year with no days.
     That gives 25,312 kg, with the same remark.
   - The sample pasted twice is struck again when it's ripe, and gives 38,043 kg.

## 2027-01-07, at e1b11a5

**No bug found.** This second review looked where the first didn't.

### What I tried
- **The README's release build,** from a clean clone. The caller also compiles as C99, C11 and C17,
  and the header as C++. The sample runs clean with the caller under the address and
  undefined-behavior sanitizers.
- **Changing one thing at a time:** each kind of damage in steps of 5%, on every day of five
  summers. In the wet one, more damage never cost less. An extra shower never lowered a harvest, on
  any day of the sample or in 3,000 drawn years.
- **20,000 drawn tables, soils and short seasons at the ends of their ranges,** such as layers of a
  micrometer and stages of a hundredth of a degree-day. None was refused or panicked. Changing the
  soil below the deepest roots changed no harvest, which is rule 8, and is otherwise only tested.
- **Running out of memory,** at about 1,900 heap limits, for an assessment and for a forecast, under
  valgrind. Each call stopped or gave the right hail loss, and nothing leaked. A result's `soil` can
  be given back as a field's, with the same heap, another or none.
- **Eight threads with 128 KB stacks,** mixing good claims with refused ones. Each got its own
  answer, or its own reason.
- **Up to 10,000 layers or stages.** Time grows no faster than either. With 100 outlooks, 10,000
  layers take 3 s. Cutting the same subsoil into 1 to 1,200 layers moves the hail loss by under 1%.
- **Slips in the caller's input:** Fahrenheit, decimal commas, low and high swapped, "55%", a note
  after the numbers, and a storm on a line of its own. All were refused.

### For the owner to decide
These follow the rules as written, but could hurt a user. The numbers go on from the first review's.
The dry summer is the sample without its storm.

8. **Killing seedlings can still be a gain.** In the dry summer with no rain from day 40 on, kill 70%
   of the plants on day 20. The harvest rises from 38,124 kg to 44,171, so the hail loss is −6,047.
   From 10% to 70%, the more that are killed, the greater the gain. The owner has allowed a negative
   hail loss, but also once called a large gain from dead seedlings a wrong settlement. In the dry
   summer as it is, losing 30% of the leaves on day 54 gives −2,060 kg.
9. **Damage that a stage's chart doesn't cover is dropped without a word.** In the dry summer,
   knocking off 50% of the grain costs 39,150 kg on day 71, and 0 on day 70, when the warmth still
   says stretching. Lost grain suggests that the stage is wrong, but only a sighting corrects it.
10. **A missing day moves every later one.** Lines have no dates, and the caller skips blank lines
    and notes. Move the sample's storm to day 71, where it takes 23.4% for good and costs 33,781 kg.
    With "# no reading" in place of day 30, it's judged as stretching, takes 16.9%, and costs 30,271.
11. **A season that's given as an argument loses its hail.** `adjust dry-summer.txt`, with the `<`
    forgotten and nothing on its input, as in a scheduled job, exits with 0. It charges 0 kg to hail
    and 53,700 to dry weather. The report is headed as a forecast, but doesn't say that no days were
    known, or that a storm was ignored.
12. **README.md leaves two traps for a C caller.**
    - A heap that `hailtwin_free_heap` has freed can't be used as it is. In a loop with one heap,
      the second claim gives `hailtwin_HEAP_LOST`, and `hailtwin_stopped()` is NULL, or an earlier
      call's reason. Each claim needs a new `hailtwin_Heap heap = {0}`, as the sample has.
    - `hailtwin_percent` is an `int`, so multiplying another `int` by it overflows above 214. A
      damage of 450, mistyped for 45, then arrives as 20.5% and is accepted. The sample caller
      multiplies doubles, so it doesn't have this fault.
