# hailtwin

A library for a claims program in C. It grows a field day by day beside an undamaged twin, to
separate the yield lost to hail from the yield lost to dry weather. You supply the weather, the soil,
the crop's table and the damage that was seen, and keep the policies and payments.

## Try it

    stet release hailtwin.stet --lib c -o dist/c
    cc -O2 -iquote dist/c hosts/c/adjust.c dist/c/libhailtwin.a -pthread -lm -o dist/adjust
    dist/adjust < hosts/c/dry-summer.txt

That prints the condition of 12 hectares of maize through a dry summer with one storm, and then:

    Harvest                        44142 kg
      without the hail             78300 kg
      without the dry weather      66573 kg
      without either              132000 kg
    Loss                           87858 kg
      to hail                      34158 kg
      to dry weather               22431 kg
      shared                       31269 kg

The **hail** loss is what the field would have gained without the hail, in the same weather. The
**dry-weather** loss is what it would have gained with enough water, after the same hail. The
**shared** remainder is what either would have taken without the other. The hail loss is negative if
a storm saved more water than it did harm, and the remainder can be negative too.

## Give the stage that was seen

The crop is often a few days off what the station's warmth says. Any day can carry a **sighting**,
the stage that was seen in the field that day. For the sample caller, end the day's line with the
stage's name. This says that the crop was already silking on day 60, which is line 62:

    sed '62s/$/ silking/' hosts/c/dry-summer.txt | dist/adjust

The storm on day 76 then falls in filling, and takes 13.8% for good instead of 23.4%:

    Harvest                        61575 kg
      without the hail             87496 kg
      without the dry weather      84108 kg
      without either              132000 kg
    Loss                           70425 kg
      to hail                      25921 kg
      to dry weather               22533 kg
      shared                       21971 kg

- That day, all four twins are in the stage that was seen, and its charts judge any storm.
- If the warmth agrees, nothing changes. Otherwise it ends the day at the nearest figure in that
  stage, and later days add to that. Earlier days stay as they were.
- Cover, roots and earned yield follow the warmth. Regrowth and a shortage's lasting harm are at the
  seen stage's rates, but only for the degree-days that the day's weather gave.
- A stage that the table doesn't have is refused.
- **A stage that's earlier than the day before's is refused too,** since a crop never goes back. If
  the crop is behind the warmth, give its stage on each day from the one on which the warmth would
  have left it. The sample is silking from day 71, so for stretching on day 72, give it on both.
  The crop then ripens later, and may need more days.

## Forecast before harvest

Ten days after the sample's storm, hail has only cost 16,467 kg so far. To say what the claim will
come to, finish the season in the weather of other years, which are called outlooks. This makes up a
wet year and a rainless one, and gives them with the dry one, when 86 days are known:

    head -n 88 hosts/c/dry-summer.txt > dist/so-far.txt
    awk '!/^#/ { print $1, $2, 20, $4 }' hosts/c/dry-summer.txt > dist/wet.txt
    awk '!/^#/ { print $1, $2, 0, $4 }' hosts/c/dry-summer.txt > dist/rainless.txt
    dist/adjust dist/wet.txt dist/rainless.txt hosts/c/dry-summer.txt < dist/so-far.txt

That prints the known days, and then:

    FORECAST: the expected settlement, if there's no more hail
    Harvest                        44720 kg
      without the hail             80224 kg
      without the dry weather      66573 kg
      without either              132000 kg
    Loss                           87280 kg
      to hail                      35504 kg
      to dry weather               21853 kg
      shared                       29923 kg

    Low hail loss                  20179 kg  dist/rainless.txt
    Middle hail loss               34158 kg  hosts/c/dry-summer.txt
    High hail loss                 52176 kg  dist/wet.txt
    0 of 3 years didn't ripen

- **A forecast assumes no more hail.** Any hail or sighting in the other years' files is ignored.
  Sightings on the known days count.
- **An outlook should run to the last day that the crop could stand in the field.** One that's cut
  short counts as unripe, with only what the crop had earned, both in the mean and in the range.
- Each outlook starts at the same sowing date, and as many of its days are skipped as are known. So
  the same outlooks serve all season.
- Each expected harvest is the outlooks' weighted mean, rounded down, and the losses come from those
  four. This caller gives every year the same weight.
- Going up by hail loss, the low, the middle and the high outlook are the first at which the weights
  reach 10%, 50% and 90% of the total.

## Call it

Start from [hosts/c/adjust.c](hosts/c/adjust.c), and the tables in [hosts/c/maize.h](hosts/c/maize.h).
Those tables are made up, so use your own. dist/c/hailtwin.h describes every field and its range.

| Function | Gives |
|-|-|
| `hailtwin_assess(&field, &crop, days)` | Each day's condition, four harvests and the losses, or `NotRipe` if the days end before the crop ripens |
| `hailtwin_assess_so_far(&field, &crop, days)` | The same for an unfinished season, counting only the yield that's been earned so far |
| `hailtwin_forecast(&field, &crop, known, outlooks)` | The known days' conditions, each outlook's outcome, the expected settlement, the unripe weight and the range, or `NotRipe` if the crop ripens in no outlook |

- `days` runs from sowing to harvest. Each has its weather, and its hail damage, which is zero on
  most days. For a sighting, set its `seen_stage` to `{.is_some = true, .value = 3}`, with an index
  into the crop's stages, from 0. Left zero, it means that nothing was seen.
- A forecast takes 1 to 1,000 outlooks, each with a weight from 1 to 1,000. Its `low`, `middle` and
  `high` are indexes into `outcomes`, from 0. An outcome's `ripened_on` counts sowing as day 1.
- Fill in any missing readings first. Every call refuses a day with more than 40 mm of evaporation
  or 900 mm of rain, and so a marker such as 999.9, even on an outlook's day that's skipped. A marker
  within those limits, such as 0 or a rain of 99.9 mm, can't be told from weather.
- The layers' thickness affects the answer. The sun dries all of the first layer and nothing below
  it, and water spreads evenly through each. So divide every field's soil the same way, such as
  150 mm at the top, and then no more than 300 mm at a time.
- Each day's `water` is for the layers in the result's `soil`. Those are yours, except that a layer
  which goes on below the crop's deepest roots is cut in two there, so there may be one more.
- Every number is an integer. Multiply by `hailtwin_percent`, `hailtwin_degree` (Celsius, or
  degree-days) or `hailtwin_millimeter`. Areas are in square meters, and yields in kg per hectare.
- **Call inside `hailtwin_TRY`.** A number that's out of range, a table that's out of order or a
  sighting that can't be right then gives a status, and `hailtwin_stopped()` names the rule. Its
  heap is then lost, with any earlier results in it. Outside `hailtwin_TRY`, they abort the process.
- Free a result with `hailtwin_free_heap`, or if it had no heap, with `hailtwin_drop_Assessment` or
  `hailtwin_drop_Forecast`.
- The library keeps no state, so threads can share tables, each with its own heap.

## How a day goes

1. The day's degree-days move the crop through its stages, unless a sighting overrules them.
2. Rain runs off, or fills the soil from the top and drains from the bottom. Roots drink from the
   layers that they've reached, and then the sun dries the bare part of the top layer.
3. The crop earns its table's yield for the day, scaled by its leaves and its water supply. A
   shortage does lasting harm at sensitive stages. Leaves regrow if the stage allows it.
4. Hail strips leaves and kills plants, and does the lasting harm that the stage's charts give for
   the damage that it adds. Leaves and plants that were already missing aren't charged again.
   Neighbors fill the gaps, so killed plants bare only as much ground as their chart charged for.
   A day's `plants` is the share that lives, and its `stand` is the ground that they fill.

A harvest is the expected yield, times the share that was earned, times the share that escaped
lasting harm.

## What's proved

All of this holds for every input that the library accepts.

**The twins**
- The field and its undamaged twin are identical until the first day with damage, and so are the
  two watered twins.
- On every day, and at harvest, the undamaged twin is the field that the same weather and sightings
  would have grown with no hail.
- The harvest without the dry weather is what the field would have given in any season with the
  same temperatures, sightings and hail that never left it short.

**Stages and storms**
- A day with no sighting adds its degree-days, rounded down to a hundredth, until the crop is ripe.
  A day's stage is the one that the accumulated warmth has reached, and is never an earlier one than
  the day before's.
- A day with a sighting is in the stage that was seen, at the warmth in that stage that's nearest to
  what its weather would have brought it to.
- A season whose sightings all agree with the warmth is accepted, and its assessment is exactly that
  of the same season without them.
- A sighting is refused just if the table has no such stage, or the day before was in a later one.
- A storm's lasting harm comes from its day's stage's charts, read along the straight line between
  their points. Each kind of damage takes its share of what the others left, to within a billionth.
- For leaves and for plants, that share is (A − B) / (100% − B), rounded down to a billionth. B and A
  are the chart's readings for what the watered twin was missing after the day's growth, just before
  the storm and just after it. It's nothing if no more went missing, and otherwise everything if B
  was 100%. Grain is read afresh.
- Within one stage, with no regrowth between them, several storms do the same lasting harm to leaves
  and plants as one storm that leaves as much standing, to within 8 billionths for each day after
  the first. That's proved of what the watered twin keeps, for storms that take no grain.
- A storm takes just its shares of the leaves, the plants, their ground and the harvest, from both
  damaged twins. Its share of the ground is what the plant chart charged. So killed plants never
  bare more of the ground than hail has taken of the harvest, and a dead crop fills none.
- Leaves never increase on a day whose stage forbids regrowth, and dead plants never come back. A
  field with no plants left grows no leaves, and earns no more yield.

**Water**
- In each twin, the day's rain equals the change in soil water plus runoff, drainage, evaporation
  and uptake.
- Runoff is the rain beyond the soil's intake. Drainage is what the soil then had no room for.
- On a day when the rain fills the soil, the crop isn't short, unless it needs more than its whole
  root zone holds. This and the drainage aren't proved for the first day, if a layer was sown above
  its field capacity.
- No layer ends a day above its field capacity, or is dried below its wilting point. The soil never
  loses more to the sun than the day's evaporation.
- Roots take no water from below the deepest that the crop's table gives them. Cutting a layer
  there doesn't change what the soil is made of at any depth.
- The water supply of the field and of its undamaged twin is what the roots took over what the crop
  needed, to within a micrometer of water. It's 100% just when they took all of it, or none was
  needed, as by a ripe crop. Bare plants need only a micrometer, so for them that's all it says.
- That need is the day's evaporation, times the crop's thirst, times its table's cover, times the
  shares of its leaves and its ground that are left, to within two micrometers. A living crop needs
  at least a micrometer, unless the evaporation, the thirst or the table's cover is 0, or it's ripe.
  A dead one needs none.

**Harvests and losses**
- Each harvest is the expected yield, times the shares that its own twin had earned and kept on the
  last day, rounded down once to a kilogram.
- The hail loss, the dry-weather loss and the remainder add up to the total, in whole kilograms. The
  first two and the total are each the gap between the field's harvest and one twin's.
- With no hail, the hail loss and the remainder are 0. The dry-weather loss is 0 if the field's crop
  got all the water that it needed each day, and so also if there was no evaporation.
- The total and the dry-weather loss are never negative, and neither cause is charged more than the
  total.
- With neither cause, a ripe field gives its expected yield, whatever was seen. `hailtwin_assess`
  fails only if the crop isn't ripe, and always does then.

**Forecasts**
- Each outlook's harvests and losses are exactly those from assessing the known days followed by its
  remaining days, whatever other outlooks are given. Its day of ripening is the first on which that
  season's crop is ripe, and it has none just if there's no such day.
- The soil and the daily conditions are those from assessing the known days.
- A forecast fails only if the crop ripens in no outlook, and always does then. The unripe weight is
  that of the outlooks in which it didn't.
- Each expected harvest is the outlooks' weighted mean, rounded down once to a kilogram, and lies
  between the least and the most that they gave for it.
- The expected losses come from those four as a finished season's do, and add up to the kilogram.
  The dry-weather loss is never negative, and is 0 if it's 0 in every outlook. With no hail in the
  known days, the hail loss and the remainder are 0.
- The outlooks that come before the low one, by hail loss and then in the order given, have less than
  10% of the weight, and with it they have at least that. So it is for the middle one at 50%, and the
  high one at 90%.

Nothing overflows or indexes out of range.

## What's only tested

The proofs stop short of these amounts:

- The soil's water at sowing, how much the sun takes from the ground that isn't shaded, and which
  layers the water ends up in.
- How much of its need the roots can get from soil that isn't full.
- Cover, root depth and yield between the ends of the crop's stages. At the ends, they're proved to
  be the table's.
- How far missing leaves and a shortage slow growth, how much harm a shortage does, and how fast
  leaves regrow. That includes which degree-days count for the last two on a day with a sighting.
- The two figures in `NotRipe`, from an assessment or a forecast.

They're compared with cases worked by hand. All but the last are also compared with a plain
floating-point version, on generated seasons of up to 120 days, 5 layers and 6 stages, with and
without sightings:

| Compared | Over a whole season | A day at a time, from the library's day before |
|-|-|-|
| Each layer's water, and each flow | 0.2 mm | 0.01 mm |
| Water supply | Not compared | What 0.01 mm of soil water would change |
| Plants, their ground, and the shares earned and kept | 0.1% | 0.000001%, plus any gap in the supply |
| Leaves | 0.5% | 0.000001%, plus any gap in the supply |
| A storm's lasting harm | Not compared | 0.000001% |
| Harvests | 1 kg and 0.1% of the expected harvest | Only the fraction of a kilogram is dropped |

After earlier damage, a storm's rounding is divided by 100% − B. So for leaves and for plants, that
day's harm, ground and share kept are allowed a further 0.0000006% over 100% − B.

It's only tested, on generated seasons, that the soil below the deepest roots changes no harvest.
The C caller, and calls from C on several threads or with the largest claim, are only tested too.
So are the owner's settlements and forecasts for the sample maize, in hosts/c/test_summers.c and
hosts/c/test_forecasts.c.
The plain version follows the same rules as the library, so it can't show that they suit a real
field. None of it has been compared with real harvests.

Ranges, tables and sightings are checked at run time, on every call.
