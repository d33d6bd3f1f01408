# hailtwin

When hail strikes a field that's already short of rain, a loss adjuster has to say how much harm the
hail did. hailtwin is a library that works that out for a claims program in C. It grows the field
day by day beside an undamaged twin, and splits the lost yield between the hail and the dry weather.
You supply the weather, the soil, the crop's table and the damage that was seen. Policies and
payments stay in your program.

## Build it

This proves and tests the library, and writes it to dist/c with its header, hailtwin.h:

```sh
stet release hailtwin.stet --lib c -o dist/c
```

## Settle a claim

Twelve hectares of maize get too little rain, and lose a quarter of their grain to hail on day 80.
The field and the crop come from [hosts/c/maize.h](hosts/c/maize.h). Its tables are made up, so
replace them with your own. Save this program as claim.c:

```c
#include <inttypes.h>
#include <stdio.h>

#include "hailtwin.h"
#include "hosts/c/maize.h"

int main(void) {
  hailtwin_Day days[150] = {0};
  for (int i = 0; i < 150; i++) {
    days[i].weather = (hailtwin_Weather){
        .low = DEGREES(15), .high = DEGREES(25), .rain = MM(2), .evaporation = MM(4)};
  }
  days[79].hail.grain = PERCENT(25);

  hailtwin_DaySlice season = {days, 150};
  hailtwin_Heap heap = {0};
  hailtwin_AssessmentOrNotRipe result;
  if (hailtwin_TRY(&heap, result = hailtwin_assess(&twelve_hectares, &maize, season)) !=
      hailtwin_RETURNED) {
    fprintf(stderr, "refused: %s\n", hailtwin_stopped());
    return 1;
  }

  bool is_ripe = result.kind == hailtwin_AssessmentOrNotRipe_ok;
  if (is_ripe) {
    printf("hail: %" PRId64 " kg\n", result.ok.losses.hail);
    printf("dry weather: %" PRId64 " kg\n", result.ok.losses.drought);
    printf("shared: %" PRId64 " kg\n", result.ok.losses.shared);
  } else {
    fputs("the crop isn't ripe\n", stderr);
  }
  hailtwin_free_heap(&heap);  // This frees the result.
  return is_ripe ? 0 : 1;
}
```

Then compile it and run it:

```sh
cc -O2 -iquote dist/c claim.c dist/c/libhailtwin.a -pthread -lm -o dist/claim
dist/claim
```

```text
hail: 18502 kg
dry weather: 43496 kg
shared: 14498 kg
```

The **hail** loss is what the field would have gained without the hail, in the same weather. The
**dry-weather** loss is what it would have gained with enough water, after the same hail. The
**shared** remainder is what either would have taken without the other. The hail loss is negative if
a storm saved more water than it did harm, and the remainder can be negative too.

## Call the library

| Call | What it does |
|-|-|
| `hailtwin_assess(&field, &crop, days)` | It gives each day's condition, four harvests and the losses. It gives `NotRipe` if the days end before the crop ripens. |
| `hailtwin_assess_so_far(&field, &crop, days)` | It does the same for an unfinished season, counting only the yield earned so far. |
| `hailtwin_forecast(&field, &crop, known, outlooks)` | It finishes a season in other years' weather, and gives the expected settlement and its range. It gives `NotRipe` if the crop ripens in none of them. |

hailtwin.h describes every field and its range. The library keeps no state, so threads can share
tables, each with its own heap.

- **Call inside `hailtwin_TRY`,** or a refusal aborts the process. Every call refuses a number
  that's out of range, a table that's out of order, and a sighting or lost grain that can't be
  right. `hailtwin_stopped()` then names the rule, but not the day. The call's heap is lost, with
  any earlier results in it.
- Free a result with `hailtwin_free_heap`, or if it had no heap, with `hailtwin_drop_Assessment` or
  `hailtwin_drop_Forecast`. **A freed heap gives `hailtwin_HEAP_LOST` until it's set to zero
  again,** so write `heap = (hailtwin_Heap){0}` before you reuse one.
- Every number is an integer. Multiply by `hailtwin_percent`, `hailtwin_degree` (Celsius, or
  degree-days) or `hailtwin_millimeter`. Areas are in square meters, and yields in kg per hectare.
- **Convert to `int64_t` before you multiply,** as in `(int64_t)damage * hailtwin_percent`.
  `hailtwin_percent` is an `int`, so a mistyped damage of 450 times it overflows, and can arrive as
  an acceptable 20.5%.

### Weather, damage and soil

- Give every day from sowing, and fill in any missing readings first. More than 40 mm of evaporation
  or 900 mm of rain in a day is refused, but a marker such as 0 can't be told from weather.
- Lost grain is refused if the day's stage, after any sighting, has a grain chart that's 0
  throughout. Leaves and plants can be lost at any stage.
- Divide every field's soil the same way, such as 150 mm at the top and then at most 300 mm at a
  time. The sun dries only the first layer, and water spreads evenly through each, so their
  thickness affects the answer. In the result, a layer that goes on below the deepest roots is cut
  in two there.

### Sightings

A crop is often a few days off what its accumulated warmth says, so any day can carry a
**sighting**, which is the stage that was seen in the field. Set the day's `seen_stage` to
`{.is_some = true, .value = 3}`, with an index into the crop's stages, from 0.

That stage's charts judge the day's storm. If the warmth disagrees, it ends the day at the nearest
figure in that stage, and later days add to that. Earlier days stay as they were. A sighting is
refused in three cases, and any other wrong one can't be detected:

- The table has no such stage.
- It moves the warmth ahead of that day's weather by more than a quarter of what the crop needs to
  ripen. The limit is on each sighting, and not on several together.
- The crop was in a later stage the day before. So if a crop is behind the warmth, give its stage on
  each day from the one on which the warmth would have left it.

### Forecasts

A forecast assumes no more hail. It takes the known days, if any, and 1 to 1,000 **outlooks**. Each
outlook is a year's weather from the same sowing date, with a weight from 1 to 1,000, and as many of
its days are skipped as are known. It should run to the last day that the crop could stand in the
field. One that ends unripe still counts, with only what the crop had earned.

Each expected harvest is the outlooks' weighted mean, rounded down, and the losses come from those
four. Going up by hail loss, with ties in the order given, the `low`, `middle` and `high` outlooks
are the first at which the weights reach 10%, 50% and 90% of the total.

## What's proved, and what's only tested

These are proved for every input that the library accepts:

- The three losses add up to the total, to the kilogram, in a settlement or a forecast.
- Hail isn't blamed if there was none. Dry weather isn't blamed if the crop never went short, and
  its loss is never negative.
- The field and its twin are identical until the first damage. The twin is just what the same
  weather and sightings would have grown with no hail.
- A storm is judged by the charts of its day's stage, and stages never run backward.
- Nothing inside the library overflows or indexes out of range.

How much a shortage or missing leaves cost, and how fast leaves regrow, are only tested. So is all
the code in C. **Nothing has been compared with real harvests.** The last two sections say more.

## Try the sample caller

[hosts/c/adjust.c](hosts/c/adjust.c) is a larger example, which reads a season with one day on each
line. It prints the field's condition through the summer, and then the settlement:

```sh
cc -O2 -iquote dist/c hosts/c/adjust.c dist/c/libhailtwin.a -pthread -lm -o dist/adjust
dist/adjust < hosts/c/dry-summer.txt
```

```text
Harvest                        44142 kg
  without the hail             78300 kg
  without the dry weather      66573 kg
  without either              132000 kg
Loss                           87858 kg
  to hail                      34158 kg
  to dry weather               22431 kg
  shared                       31269 kg
```

### Give the stage that was seen

End a day's line with the stage's name. If the crop was already silking on day 60, which is line 62,
the storm on day 76 falls in filling, and costs less:

```sh
sed '62s/$/ silking/' hosts/c/dry-summer.txt | dist/adjust
```

```text
Harvest                        61575 kg
  without the hail             87496 kg
  without the dry weather      84108 kg
  without either              132000 kg
Loss                           70425 kg
  to hail                      25921 kg
  to dry weather               22533 kg
  shared                       21971 kg
```

### Forecast before harvest

Give the known days as input, and name the other years' files. Those have equal weights, and their
hail and sightings are ignored. Here 86 days are known:

```sh
head -n 88 hosts/c/dry-summer.txt > dist/so-far.txt
awk '!/^#/ { print $1, $2, 20, $4 }' hosts/c/dry-summer.txt > dist/wet.txt
awk '!/^#/ { print $1, $2, 0, $4 }' hosts/c/dry-summer.txt > dist/rainless.txt
dist/adjust dist/wet.txt dist/rainless.txt hosts/c/dry-summer.txt < dist/so-far.txt
```

```text
FORECAST: the expected settlement, if there's no more hail
Harvest                        44720 kg
  without the hail             80224 kg
  without the dry weather      66573 kg
  without either              132000 kg
Loss                           87280 kg
  to hail                      35504 kg
  to dry weather               21853 kg
  shared                       29923 kg

Low hail loss                  20179 kg  dist/rainless.txt
Middle hail loss               34158 kg  hosts/c/dry-summer.txt
High hail loss                 52176 kg  dist/wet.txt
0 of 3 years didn't ripen
```

A file that's cut short can't be told from an early frost, so each year that didn't ripen is then
listed with its number of days.

### When the caller refuses

It prints no report, and exits with 1. It names the first line at fault, in its input and then in
each file in turn, and [hosts/c/refusal.h](hosts/c/refusal.h) shows how it finds that. Unlike the
library, it won't forecast from no known days, or from a year that has none. A line with more text
after a carriage return is unreadable, even if it's a note.

Lines have no dates, and blank lines and notes don't count as days. So **a day that's left out or
repeated can't be detected,** and can put a storm in the wrong stage.

## How a day goes

The library grows four twins. They are the field as it was, its undamaged twin, and a **watered**
copy of each, which never goes short.

1. The day's degree-days, rounded down to a hundredth, move the crop through its stages. Cover,
   roots and earned yield follow the warmth, even where a sighting has moved it.
2. Rain beyond the soil's intake runs off. The rest fills the soil from the top, and drains that day
   if there's no room. Roots drink from the layers that they've reached, and then the sun dries the
   bare part of the top layer. The crop needs the evaporation, times its thirst, its table's cover
   and the shares of its leaves and ground that are left. It needs none if it's ripe or dead, or if
   any of the first three is 0. Otherwise it needs at least a micrometer.
3. The crop earns its table's yield for the day, scaled by its leaves and its water supply. A
   shortage does lasting harm, and leaves regrow, at the stage's rates for the degree-days that the
   weather gave.
4. Hail strips leaves and kills plants, and is charged only for the damage that it adds. The leaf
   and plant charts are each read at what the watered copy is missing just before the storm (B) and
   just after it (A), and take (A − B) / (100% − B) of the harvest that's left. If B is already
   100%, any more damage takes it all. The grain chart is read afresh for each storm. Each kind of
   damage takes its share of what the others left. Neighbors fill the gaps, so killed plants bare
   only as much ground as their chart charged for.

A harvest is the expected yield, times the share that was earned, times the share that escaped
lasting harm, rounded down once to a kilogram.

## The proofs in detail

- **Stages.** Warmth and sightings move the crop through its stages as described. Sightings and lost
  grain are refused in just the cases given. Adding sightings that agree with the warmth changes no
  answer.
- **Storms.** A storm does what step 4 says, to within rounding, and takes the same shares from the
  field and its watered copy. Leaves only regrow at a stage that allows it, and dead plants stay
  dead. A field with no plants left earns nothing more.
- **Several storms.** Within one stage, storms that take no grain do the same lasting harm as one
  that leaves as much standing, to within 8 billionths for each day after the first. That's proved
  for the watered copy, if it regrew no leaves between them. So it may not hold for a field that was
  just too dry to regrow any.
- **Soil.** Each day's rain equals the change in soil water plus runoff, drainage, evaporation and
  uptake. No layer ends a day above its field capacity, or is dried below its wilting point. The sun
  takes no more than the day's evaporation, and roots take nothing from below their greatest depth.
- **Water.** The amounts of runoff and drainage are as step 2 says, and so is the crop's need, to
  within two micrometers. An unwatered twin's supply is the share of that need that its roots took,
  to within a micrometer, and is 100% just if they took it all. For plants with no leaves, only that
  last part is proved. On a day when rain fills the soil, the crop isn't short, unless it needs more
  than its root zone holds. That and the drainage aren't proved for the first day, if a layer was
  sown above its field capacity.
- **Harvests.** Each harvest comes from its twin's two shares, and the losses from the harvests, as
  described. The harvest without the dry weather is what any season with the same temperatures,
  sightings and hail would have given, if it never left the field short. Neither cause is charged
  more than the total, and with neither, a ripe field gives its expected yield. `NotRipe` comes in
  just the cases given.
- **Forecasts.** Each outlook's harvests, losses and day of ripening are those from assessing the
  known days followed by its remaining ones. The daily conditions are those of the known days. The
  means, the range and the unripe weight are as described here and in the header, and each expected
  harvest lies between the least and the most that the outlooks gave.

Ranges, tables, sightings and lost grain are checked at run time, on every call.

## The tests in detail

The proofs stop short of these amounts:

- The soil's water at sowing, how much the sun takes, which layers the water ends up in, and how
  much the roots can get from soil that isn't full.
- Cover, root depth and yield between the ends of the crop's stages.
- How far missing leaves and a shortage slow growth, how much harm a shortage does, and how fast
  leaves regrow, with or without a sighting.
- The two figures in `NotRipe`.

They're compared with cases worked by hand. All but the last are also compared with a plain
floating-point version, on generated seasons of up to 120 days, 5 layers and 6 stages. The harvests
have to agree to within 1 kg and 0.1% of the expected harvest, and
[tests/plain.tests](tests/plain.tests) gives the other tolerances. That version follows the same
rules as the library, so it can't show that they suit a real field.

It's only tested that the soil below the deepest roots changes no harvest. The same goes for calls
on several threads, the largest claim, the owner's figures for the sample maize, and the examples on
this page. `stet prove` runs the proofs, and `stet test --scripts` runs the tests.
