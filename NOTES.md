# Notes

## Rules that must always hold
1. My field and its undamaged twin are the same in every way until the day that hail damages it.
2. A storm is judged by the charts of the stage that my crop had reached on that day. If the day has
   a sighting, that's the stage that was seen.
3. My crop never goes back to an earlier stage.
4. In a settlement or a forecast, the hail loss, the dry-weather loss and the shared remainder add
   up to my total loss, to the kilogram. Hail isn't blamed if there was none. Dry weather isn't
   blamed if the crop never went short, and its loss is never negative.
5. With neither hail nor dry weather, my ripe field gives its expected yield, whatever was seen.
6. Leaves only grow back at a stage that allows it, and dead plants stay dead.
7. No water appears in the soil, or vanishes from it, without being reported.
8. Soil that lies below my crop's deepest roots makes no difference to any harvest.
9. Within one stage, if my field's watered copy regrew no leaves between them, several storms do the
   same lasting harm to my leaves and plants as one storm that leaves as much standing, apart from
   rounding.
10. In a forecast, each outlook's harvests and losses are exactly what I'd get by assessing the
    known days followed by its remaining days, whatever other outlooks are given. Each expected
    harvest lies between the least and the most that the outlooks gave for it.
11. A season with no sightings, or only ones that agree with the warmth, gets exactly the answers
    that the warmth alone gives.
12. No claim is settled with lost grain at a stage whose chart has none, or with a sighting that
    moves the warmth ahead by more than a quarter of the season.

## Other rules
These are the ones that neither SPEC.md nor README.md gives.

### Growth
- Neither hail nor drought changes the pace of the stages, so all four twins share a stage.
- A day's degree-days are the mean of its low and its high, each held between the crop's base and
  top temperatures, less the base.
- A day that crosses into a new stage takes that stage's rates of regrowth and drought harm.
- Seeing the last stage neither ripens a crop nor keeps it from ripening.
- Regrowth slows in step with the water supply.
- Waterlogging, frost and heat do no harm.

### Hail
- Damage is a share of what stood before that storm. Two storms on one day are given as one.
- A field has one soil and one damage figure a day. Assess unevenly hit parts separately.
- Charts hold only lasting harm. The growth that's missed while leaves are gone is simulated, so a
  chart that included it would count it twice.
- A ripe crop stops growing, but hail still harms it, by the last stage's charts.
- An earlier storm can lower the loss, since the leaves that it took aren't charged again at a later
  stage with a steeper chart.
- A storm that adds no damage of a kind, to the nearest billionth, is charged nothing for that kind.
- Killed plants cost yield only through their chart.
- The claims program decides who bears the shared remainder.

### Water
- Missing leaves, and the ground that killed plants bare, leave more of the soil to the sun.
- A crop can't drink more in a day than its root zone holds, however hard it rains.
- A watered twin is given just what it lacks, straight to its roots. That water isn't in its soil or
  its flows.

### Forecasts
- An outlook that has no days beyond the known ones leaves the crop as the known days did.
- The day of ripening counts the day of sowing as 1, and may be a known day.
- If the crop ripens in no outlook, `NotRipe` has the most warmth that any reached.
- Any number that's out of range is refused, even on a day that isn't used.

### The sample caller
- A sighting is a stage's name, as the report spells it, after a line's 4 or 7 numbers. Any other
  word makes a line unreadable, even in another year's file.
- The hail in such a file may be out of range, but it still has to be written as numbers.
- A file that's named twice counts twice, and is listed twice if it doesn't ripen.
- Spaces, tabs and more carriage returns may follow a carriage return, since they aren't text.
- It reports just the first problem that it comes to, whether that's a refused day, an unreadable
  line or a file that it can't use.
- If a day has several faults, a number that's out of range comes first, then its sighting, and then
  its lost grain.
