# hailtwin

A library for a claims program in C. It grows a field day by day beside an undamaged twin, to
separate the yield lost to hail from the yield lost to dry weather. You supply the weather, the soil,
the crop's table and the damage that was seen, and keep the policies and payments.

## Try it

```sh
stet release hailtwin.stet --lib c -o dist/c
cc -O2 -iquote dist/c hosts/c/adjust.c dist/c/libhailtwin.a -pthread -lm -o dist/adjust
dist/adjust < hosts/c/dry-summer.txt
```

That prints the condition of 12 hectares of maize through a dry summer with one storm, and then:

```text
Harvest                        44142 kg
  without the hail             78300 kg
  without the dry weather      66573 kg
  without either              132000 kg
Loss                           87858 kg
  to hail                      34158 kg
  to dry weather               22431 kg
  shared                       31269 kg
```

The **hail** loss is what the field would have gained without the hail, in the same weather. The
**dry-weather** loss is what it would have gained with enough water, after the same hail. The
**shared** remainder is what either would have taken without the other. The hail loss is negative if
a storm saved more water than it did harm, and the remainder can be negative too.

## Give the stage that was seen

The crop is often a few days off what the station's warmth says. Any day can carry a **sighting**,
the stage that was seen in the field that day. For the sample caller, end the day's line with the
stage's name. This says that the crop was already silking on day 60, which is line 62:

```sh
sed '62s/$/ silking/' hosts/c/dry-summer.txt | dist/adjust
```

The storm on day 76 then falls in filling, and takes 13.8% for good instead of 23.4%:

```text
Harvest                        61575 kg
  without the hail             87496 kg
  without the dry weather      84108 kg
  without either              132000 kg
Loss                           70425 kg
  to hail                      25921 kg
  to dry weather               22533 kg
  shared                       21971 kg
```

- That day, all four twins are in the stage that was seen, and its charts judge any storm.
- If the warmth agrees, nothing changes. Otherwise it ends the day at the nearest figure in that
  stage, and later days add to that. Earlier days stay as they were.
- Cover, roots and earned yield follow the warmth. Regrowth and a shortage's lasting harm are at the
  seen stage's rates, but only for the degree-days that the day's weather gave.
- A stage that the table doesn't have is refused.
- **So is one that's too far ahead.** A sighting may move the warmth ahead of where that day's
  weather left it by at most a quarter of what the crop needs to ripen. That's 362.5 of this maize's
  1,450 degree-days, so the sample can't be denting before day 83. The limit is on each sighting,
  and not on several together. **A wrong sighting within the limit can't be detected.**
- **A stage that's earlier than the day before's is refused too,** since a crop never goes back. If
  the crop is behind the warmth, give its stage on each day from the one on which the warmth would
  have left it. The sample is silking from day 71, so for stretching on day 72, give it on both.
  The crop then ripens later, and may need more days.

## Forecast before harvest

Ten days after the sample's storm, hail has only cost 16,467 kg so far. To say what the claim will
come to, finish the season in the weather of other years, which are called outlooks. This makes up a
wet year and a rainless one, and gives them with the dry one, when 86 days are known:

```sh
head -n 88 hosts/c/dry-summer.txt > dist/so-far.txt
awk '!/^#/ { print $1, $2, 20, $4 }' hosts/c/dry-summer.txt > dist/wet.txt
awk '!/^#/ { print $1, $2, 0, $4 }' hosts/c/dry-summer.txt > dist/rainless.txt
dist/adjust dist/wet.txt dist/rainless.txt hosts/c/dry-summer.txt < dist/so-far.txt
```

That prints the known days, and then:

```text
FORECAST: the expected settlement, if there's no more hail
Harvest                        44720 kg
  without the hail             80224 kg
  without the dry weather      66573 kg
  without either              132000 kg
Loss                           87280 kg
  to hail                      35504 kg
  to dry weather               21853 kg
  shared                       29923 kg

Low hail loss                  20179 kg  dist/rainless.txt
Middle hail loss               34158 kg  hosts/c/dry-summer.txt
High hail loss                 52176 kg  dist/wet.txt
0 of 3 years didn't ripen
```

- **A forecast assumes no more hail.** Any hail or sighting in the other years' files is ignored.
  Sightings on the known days count.
- **An outlook should run to the last day that the crop could stand in the field.** One that's cut
  short counts as unripe, with only what the crop had earned, both in the mean and in the range. It
  can't be told from an early frost, so after the count of years that didn't ripen, the sample
  caller lists each one's file, with its number of days. It refuses a file with none, though the
  library accepts such an outlook.
- The known days go on the sample caller's input. It refuses to forecast from none, though the
  library will.
- Each outlook starts at the same sowing date, and as many of its days are skipped as are known. So
  the same outlooks serve all season.
- Each expected harvest is the outlooks' weighted mean, rounded down, and the losses come from those
  four. This caller gives every year the same weight.
- Going up by hail loss, the low, the middle and the high outlook are the first at which the weights
  reach 10%, 50% and 90% of the total.

## When the caller refuses

It then prints no report, and exits with 1. If a day is at fault, it names the first such line, in
its input and then in each file in turn. Stretching seen on day 72 gives:

```text
line 74: the crop passed stretching on line 73, and can't go back
```

Lines have no dates, so **a day that's left out or repeated can't be detected.** It moves every
later day, and can put a storm in the wrong stage. Blank lines and notes don't count as days. Lines
end in a line feed, and one with more text after a carriage return is unreadable, even a note.

## Call it

Start from [hosts/c/adjust.c](hosts/c/adjust.c), and the tables in [hosts/c/maize.h](hosts/c/maize.h).
Those tables are made up, so use your own. dist/c/hailtwin.h describes every field and its range.

| Function | Gives |
|-|-|
| `hailtwin_assess(&field, &crop, days)` | Each day's condition, four harvests and the losses, or `NotRipe` if the days end before the crop ripens |
| `hailtwin_assess_so_far(&field, &crop, days)` | The same for an unfinished season, counting only the yield that's been earned so far |
| `hailtwin_forecast(&field, &crop, known, outlooks)` | The known days' conditions, each outlook's outcome, the expected settlement, the unripe weight and the range, or `NotRipe` if the crop ripens in no outlook |

- `days` runs from sowing to harvest. Each has its weather, and its hail damage, which is zero on
  most days. For a sighting, set its `seen_stage` to `{.is_some = true, .value = 3}`, with an index
  into the crop's stages, from 0. Left zero, it means that nothing was seen.
- A forecast takes 1 to 1,000 outlooks, each with a weight from 1 to 1,000. Its `low`, `middle` and
  `high` are indexes into `outcomes`, from 0. An outcome's `ripened_on` counts sowing as day 1.
- Fill in any missing readings first. Every call refuses a day with more than 40 mm of evaporation
  or 900 mm of rain, and so a marker such as 999.9, even on an outlook's day that's skipped. A marker
  within those limits, such as 0 or a rain of 99.9 mm, can't be told from weather.
- **Every call refuses lost grain at a stage whose grain chart is 0 throughout,** since the stage or
  the figure must be wrong. That's the day's stage after any sighting, so if the crop was ahead of
  the warmth, give the stage that was seen. Leaves and plants can be lost at any stage.
- The layers' thickness affects the answer. The sun dries all of the first layer and nothing below
  it, and water spreads evenly through each. So divide every field's soil the same way, such as
  150 mm at the top, and then no more than 300 mm at a time.
- Each day's `water` is for the layers in the result's `soil`. Those are yours, except that a layer
  which goes on below the crop's deepest roots is cut in two there, so there may be one more.
- Every number is an integer. Multiply by `hailtwin_percent`, `hailtwin_degree` (Celsius, or
  degree-days) or `hailtwin_millimeter`. Areas are in square meters, and yields in kg per hectare.
- **Call inside `hailtwin_TRY`.** A number that's out of range, a table that's out of order, or a
  sighting or lost grain that can't be right then gives a status, and `hailtwin_stopped()` names the
  rule. Its heap is then lost, with any earlier results in it. Outside `hailtwin_TRY`, they abort
  the process. The library doesn't say which day it refused, but adjust.c shows how to find it.
- Free a result with `hailtwin_free_heap`, or if it had no heap, with `hailtwin_drop_Assessment` or
  `hailtwin_drop_Forecast`.
- The library keeps no state, so threads can share tables, each with its own heap.

## How a day goes

1. The day's degree-days move the crop through its stages, unless a sighting overrules them.
2. Rain runs off, or fills the soil from the top and drains from the bottom. Roots drink from the
   layers that they've reached, and then the sun dries the bare part of the top layer.
3. The crop earns its table's yield for the day, scaled by its leaves and its water supply. A
   shortage does lasting harm at sensitive stages. Leaves regrow if the stage allows it.
4. Hail strips leaves and kills plants, and does the lasting harm that the stage's charts give for
   the damage that it adds. Leaves and plants that were already missing aren't charged again.
   Neighbors fill the gaps, so killed plants bare only as much ground as their chart charged for.
   A day's `plants` is the share that lives, and its `stand` is the ground that they fill.

A harvest is the expected yield, times the share that was earned, times the share that escaped
lasting harm.

## What's proved

All of this holds for every input that the library accepts. It grows four twins: the **field** as it
was, its **undamaged twin** with no hail, and a **watered** copy of each, which never goes short.

**The twins**
- The field and its undamaged twin are identical until the first day with damage, and so are their
  watered copies.
- On every day, and at harvest, the undamaged twin is the field that the same weather and sightings
  would have grown with no hail.
- The harvest without the dry weather is what the field would have given in any season with the
  same temperatures, sightings and hail that never left it short.

**Stages and storms**
- A day with no sighting adds its degree-days, rounded down to a hundredth, until the crop is ripe.
  A day's stage is the one that the accumulated warmth has reached, and is never an earlier one than
  the day before's.
- A day with a sighting is in the stage that was seen. If the weather would have left the warmth
  outside that stage, it moves to the nearest figure inside.
- No day leaves the warmth more than a quarter of the season ahead of where its weather would have.
- Adding sightings that agree with the warmth never gets a season refused, and its assessment is
  exactly that of the same season without them.
- A sighting is refused if the table has no such stage, if the crop was in a later one the day
  before, or if that stage begins more than a quarter of the season beyond the day's warmth. Any
  other is accepted.
- Lost grain is refused if the grain chart of its day's stage, after any sighting, is 0 throughout.
  Any other damage that's in range is accepted, even if its chart charges nothing for so little.
- A storm's lasting harm comes from its day's stage's charts, read along the straight line between
  their points. Each kind of damage takes its share of what the others left, to within a billionth.
- A storm is charged only for the leaves and plants that it adds to those already missing. Each
  chart is read at what's missing just before the storm (B) and just after it (A), and takes
  (A − B) / (100% − B) of the harvest that's left, rounded down to a billionth. If B is already
  100%, any more damage takes it all. The grain chart is read afresh for each storm.
- What's missing is counted in the field's watered copy, after the day's growth. In a drought, that
  copy may have regrown leaves that the field hasn't.
- Within one stage, several storms that take no grain do the same lasting harm as one storm that
  leaves as much standing, to within 8 billionths for each day after the first. That's proved for
  the field's watered copy, and only if that copy regrew no leaves between the storms. So it may not
  hold for a field that was just too dry to regrow any.
- A storm takes the same shares from the field and from its watered copy: of the leaves, the plants,
  the ground that they fill, and the harvest. It changes nothing else.
- Killed plants bare the share of the ground that their chart charged. That's never more than hail
  has taken of the harvest. A dead crop fills no ground.
- Leaves never increase on a day whose stage forbids regrowth, and dead plants never come back. A
  field with no plants left grows no leaves, and earns no more yield.

**Water**
- In each twin, the day's rain equals the change in soil water plus runoff, drainage, evaporation
  and uptake.
- Runoff is the rain beyond the soil's intake. Drainage is what the soil then had no room for.
- On a day when the rain fills the soil, the crop isn't short, unless it needs more than its whole
  root zone holds. This and the drainage aren't proved for the first day, if a layer was sown above
  its field capacity.
- No layer ends a day above its field capacity, or is dried below its wilting point. The soil never
  loses more to the sun than the day's evaporation.
- Roots take no water from below the deepest that the crop's table gives them. Cutting a layer
  there doesn't change what the soil is made of at any depth.
- A crop's daily need is the evaporation, times its thirst, times its table's cover, times the
  shares of its leaves and its ground that are left, to within two micrometers. It needs none if
  it's ripe or dead, or if the evaporation, the thirst or the table's cover is 0. Otherwise it needs
  at least a micrometer, even with no leaves.
- In the field and its undamaged twin, the water supply is the share of that need that the roots
  took, to within a micrometer of water. It's 100% if they took it all or none was needed, and
  otherwise less. For plants with no leaves, it's only proved whether the supply is 100% or less.

**Harvests and losses**
- Each harvest is the expected yield, times the shares that its own twin had earned and kept on the
  last day, rounded down once to a kilogram.
- The hail loss, the dry-weather loss and the remainder add up to the total, in whole kilograms. The
  first two are what the field would have gained without that cause, and the total without both.
- With no hail, the hail loss and the remainder are 0. The dry-weather loss is 0 if the field's crop
  got all the water that it needed each day, and so also if there was no evaporation.
- The total and the dry-weather loss are never negative, and neither cause is charged more than the
  total.
- With neither cause, a ripe field gives its expected yield, whatever was seen. `hailtwin_assess`
  fails only if the crop isn't ripe, and always does then.

**Forecasts**
- Each outlook's harvests and losses are exactly those from assessing the known days followed by its
  remaining days, whatever other outlooks are given. Its day of ripening is the first on which that
  season's crop is ripe. It has none only if that crop never ripens.
- The soil and the daily conditions are those from assessing the known days.
- A forecast fails only if the crop ripens in no outlook, and always does then. The unripe weight is
  that of the outlooks in which it didn't.
- Each expected harvest is the outlooks' weighted mean, rounded down once to a kilogram, and lies
  between the least and the most that they gave for it.
- The expected losses come from those four as a finished season's do, and add up to the kilogram.
  The dry-weather loss is never negative, and is 0 if it's 0 in every outlook. With no hail in the
  known days, the hail loss and the remainder are 0.
- Going up by hail loss, with ties in the order given, the low, the middle and the high outlook are
  the first at which the weights so far reach 10%, 50% and 90% of the total.

Nothing overflows or indexes out of range.

## What's only tested

The proofs stop short of these amounts:

- The soil's water at sowing, how much the sun takes from the ground that isn't shaded, and which
  layers the water ends up in.
- How much of its need the roots can get from soil that isn't full.
- Cover, root depth and yield between the ends of the crop's stages. At the ends, they're proved to
  be the table's.
- How far missing leaves and a shortage slow growth, how much harm a shortage does, and how fast
  leaves regrow. That includes which degree-days count for the last two on a day with a sighting.
- The two figures in `NotRipe`, from an assessment or a forecast.

They're compared with cases worked by hand. All but the last are also compared with a plain
floating-point version, on generated seasons of up to 120 days, 5 layers and 6 stages, with and
without sightings:

| Compared | Over a whole season | A day at a time, from the library's day before |
|-|-|-|
| Each layer's water, and each flow | 0.2 mm | 0.01 mm |
| Water supply | Not compared | What 0.01 mm of soil water would change |
| Plants, their ground, and the shares earned and kept | 0.1% | 0.000001%, plus any gap in the supply |
| Leaves | 0.5% | 0.000001%, plus any gap in the supply |
| A storm's lasting harm | Not compared | 0.000001% |
| Harvests | 1 kg and 0.1% of the expected harvest | Only the fraction of a kilogram is dropped |

After earlier damage, a storm's rounding is divided by 100% − B. So for leaves and for plants, that
day's harm, ground and share kept are allowed a further 0.0000006% over 100% − B.

It's only tested, on generated seasons, that the soil below the deepest roots changes no harvest.
The C caller, with what it refuses and the lines that it names, is only tested too. So are calls
from C on several threads or with the largest claim, and the owner's settlements and forecasts for
the sample maize, in hosts/c/test_summers.c and hosts/c/test_forecasts.c.
The plain version follows the same rules as the library, so it can't show that they suit a real
field. None of it has been compared with real harvests.

Ranges, tables, sightings and lost grain are checked at run time, on every call.
