# Notes

## Rules that must always hold
1. My field and its undamaged twin are the same in every way until the day that hail damages it.
2. A storm is judged at the stage that my crop had reached on that day.
3. My crop never goes back to an earlier stage.
4. The hail loss, the dry-weather loss and the shared remainder add up to my total loss, to the
   kilogram.
5. Hail isn't blamed if there was none, and dry weather isn't blamed if the crop never went short.
6. Leaves only grow back at a stage that allows it, and dead plants stay dead.
7. No water appears in the soil, or vanishes from it, without being reported.
8. Soil that lies below my crop's deepest roots makes no difference to any harvest.
9. Within one stage, if my field's watered copy regrew no leaves between them, several storms do the
   same lasting harm to my leaves and plants as one storm that leaves as much standing, apart from
   rounding.
10. My dry-weather loss is never negative.
11. In a forecast, each outlook's harvests and losses are exactly what I'd get by assessing the known
    days followed by its remaining days, whatever other outlooks are given.
12. My expected losses add up to the kilogram, the dry-weather loss is never negative, and hail isn't
    blamed if there has been none.
13. Each expected harvest lies between the least and the most that the outlooks gave for it.
14. A season with no sightings, or only ones that agree with the warmth, gets exactly the answers
    that the warmth alone gives.
15. A storm on a day with a sighting is judged by the charts of the stage that was seen.
16. With neither hail nor dry weather, my ripe field gives its expected yield, whatever was seen.
17. No claim is settled with lost grain at a stage whose chart has none, or with a sighting that
    moves the warmth ahead by more than a quarter of the season.

## Other rules
- Neither hail nor drought changes the pace of the stages, so all four twins share a stage.
- A day's degree-days are the mean of its low and its high, each held between the crop's base and
  top temperatures, less the base. They're rounded down to a hundredth each day.
- A day that crosses into a new stage takes that stage's rates of regrowth and drought harm.
- A storm is judged at the stage reached at the end of its day, after that day's warmth, sighting
  and growth.
- Charts hold only lasting harm. The growth that's missed while leaves are gone is simulated, so a
  chart that included it would count it twice.
- A ripe crop stops growing and drinking. Hail still harms it, by the last stage's charts.
- Damage is a share of what stood before that storm. Two storms on one day are given as one.
- A storm is charged only for the damage that it adds. For leaves, and likewise for plants, its own
  stage's chart is read at the share missing just before it (B) and just after it (A), and it takes
  (A − B) / (100% − B) of the harvest that's left. Grain is read afresh for each storm.
- A storm isn't charged for leaves that were already gone, even at a later stage with a steeper
  chart. So an earlier storm can lower the loss.
- A storm that adds no damage of a kind, to the nearest billionth, is charged nothing for that kind.
  If it adds some, and B is already 100%, it takes all that's left.
- For the chart, leaves are counted as they stand in the field with the hail and enough water, after
  that day's regrowth. So a storm has one figure for its lasting harm.
- Plants, grain and leaves each take their chart's share of the harvest that the others left.
- Killed plants cost yield only through their chart. They reduce the ground cover by the share that
  it charged, not by the share killed, both for what the crop drinks and for the soil that it shades.
  Missing leaves reduce the cover further.
- A crop needs no water on a day with no evaporation, or if it's ripe or dead, or its table gives it
  no cover or no thirst. Otherwise it needs at least a micrometer, even with no leaves or ground left.
- A crop that needs no water is never short, however dry its soil. So a day whose evaporation is 0
  is never charged to dry weather.
- A crop that's short gets at least a micrometer less than it needs.
- A crop can't drink more in a day than its root zone holds, however hard it rains.
- Regrowth slows in step with the water supply.
- A watered twin is given just what it lacks, straight to its roots. That water isn't in its soil or
  its flows.
- The sun dries the first layer, whatever its thickness, so the caller chooses that depth.
- Water above field capacity drains the same day. Waterlogging, frost and heat do no harm.
- Each harvest is rounded down to a kilogram before the losses are worked out.
- The shared remainder is reported, and the claims program decides who bears it.
- A hail loss may be negative, where a storm saved more water than it did harm.
- A field has one soil and one damage figure a day. Assess unevenly hit parts separately.

## Other rules of a sighting
- Any day of an assessment, or known day of a forecast, may have one. It holds for all four twins.
- If the warmth wouldn't have put the crop in the stage that was seen, it ends the day at the
  nearest figure in that stage, and later days add to that. Going ahead, that's where the stage
  begins. Holding back, it's a hundredth of a degree-day before the stage ends.
- Seeing the last stage neither ripens a crop nor keeps it from ripening.
- Cover, roots and earned yield follow the warmth. Regrowth and a shortage's lasting harm are at the
  seen stage's rates, for the degree-days that the weather gave. That's all of them on a day that's
  held back, and none of those that a sighting adds.
- It's refused if the table has no such stage, or if the crop was in a later one the day before,
  whether by its warmth or by another sighting. The earlier days aren't held back to suit it, since
  a later sighting must not change them.
- In the sample caller, it's a stage's name, as the report spells it, after a line's 4 or 7
  numbers. A name in an outlook's file is ignored. Any other word makes a line unreadable, even
  there.

## Other rules of the sample caller
- Spaces, tabs and more carriage returns may follow a carriage return, since they aren't text.
- It reports just the first problem that it comes to, whether that's a refused day, an unreadable
  line or a file that it can't use.
- If a day has several faults, a number that's out of range comes first, then its sighting, and then
  its lost grain.

## Other rules of a forecast
- It takes 1 to 1,000 outlooks, each with a weight from 1 to 1,000. Anything out of range is refused,
  even on a day that isn't used.
- With N days known, an outlook's first N days are skipped. One with no more days than that, or with
  none at all, leaves the crop as the known days did.
- The day of ripening is the first whose warmth ripens the crop, counting the day of sowing as 1. It
  may be a known day.
- An outlook that ends unripe counts in the mean and in the range, with what the crop had earned. If
  the crop ripens in none, the forecast fails, with the most warmth that any reached.
- Each expected harvest is the weighted mean of the outlooks' harvests, rounded down to a kilogram.
  The expected losses are worked out from those four.
- The outlooks are ordered by hail loss, least first, with ties in the order given. The low, the
  middle and the high one are the first at which the weights so far reach 10%, 50% and 90% of the
  total.
- The sample caller gives each file a weight of 1, so one that's named twice counts twice, and is
  listed twice if it doesn't ripen. It ignores the hail in them, even if that's out of range, but it
  still has to be written as numbers.
