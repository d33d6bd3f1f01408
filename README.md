# hailtwin

A library for a claims program in C. It grows a field day by day beside an undamaged twin, to
separate the yield lost to hail from the yield lost to dry weather. You supply the weather, the soil,
the crop's table and the damage that was seen, and keep the policies and payments.

## Try it

    stet release hailtwin.stet --lib c -o dist/c
    cc -O2 -iquote dist/c hosts/c/adjust.c dist/c/libhailtwin.a -pthread -lm -o dist/adjust
    dist/adjust < hosts/c/dry-summer.txt

That prints the condition of 12 hectares of maize through a dry summer with one storm, and then:

    Harvest                        42992 kg
      without the hail             77452 kg
      without the dry weather      66573 kg
      without either              132000 kg
    Loss                           89008 kg
      to hail                      34460 kg
      to dry weather               23581 kg
      shared                       30967 kg

The **hail** loss is what the field would have gained without the hail, in the same weather. The
**dry-weather** loss is what it would have gained with enough water, after the same hail. The
**shared** remainder is what either would have taken without the other. The hail loss is negative if
a storm saved more water than it did harm, and the remainder can be negative too.

## Call it

Start from [hosts/c/adjust.c](hosts/c/adjust.c), and the tables in [hosts/c/maize.h](hosts/c/maize.h).
Those tables are made up, so use your own. dist/c/hailtwin.h describes every field and its range.

| Function | Gives |
|-|-|
| `hailtwin_assess(&field, &crop, days)` | Each day's condition, four harvests and the losses, or `NotRipe` if the days end before the crop ripens |
| `hailtwin_assess_so_far(&field, &crop, days)` | The same for an unfinished season, counting only the yield that's been earned so far |

- `days` runs from sowing to harvest. Each has its weather, and its hail damage, which is zero on
  most days.
- Every number is an integer. Multiply by `hailtwin_percent`, `hailtwin_degree` (Celsius, or
  degree-days) or `hailtwin_millimeter`. Areas are in square meters, and yields in kg per hectare.
- **Call inside `hailtwin_TRY`.** A number that's out of range or a table that's out of order then
  gives a status, and `hailtwin_stopped()` names the rule. Outside it, they abort the process.
- Free a result with `hailtwin_free_heap`, or with `hailtwin_drop_Assessment` if it had no heap.
- The library keeps no state, so threads can share tables, each with its own heap.

## How a day goes

1. The day's degree-days move the crop through its stages.
2. Rain runs off, or fills the soil from the top and drains from the bottom. The sun dries the bare
   part of the top layer, and roots drink from the layers that they've reached.
3. The crop earns its table's yield for the day, scaled by its leaves and its water supply. A
   shortage does lasting harm at sensitive stages. Leaves regrow if the stage allows it.
4. Hail strips leaves and kills plants, and does the lasting harm that the stage's charts give.

A harvest is the expected yield, times the share that was earned, times the share that escaped
lasting harm.

## What's proved

For every input that the library accepts:

- The field and its undamaged twin are identical until the first day with damage, and so are the
  two watered twins.
- A day's stage is the one that its accumulated warmth has reached, and is never an earlier one than
  the day before's. A storm's lasting harm comes from that stage's charts, and is taken from both
  damaged twins.
- The hail loss, the dry-weather loss and the remainder add up to the total, in whole kilograms. The
  first two and the total are each the gap between the field's harvest and one twin's.
- With no hail, the hail loss and the remainder are 0. If the field never went short of water, the
  dry-weather loss is 0. The total is never negative, and neither cause is charged more than it.
- With neither cause, a ripe field gives its expected yield. `hailtwin_assess` fails only if the
  crop isn't ripe, and always does then.
- Leaves never increase on a day whose stage forbids regrowth, and dead plants never come back.
- In each twin, the day's rain equals the change in soil water plus runoff, drainage, evaporation
  and uptake.
- Nothing overflows or indexes out of range.

## What's only tested

The amounts are only tested: a day's warmth, each flow of water, growth, regrowth, drought's harm,
reading between a chart's points, combining its kinds of damage, and weighing a troubled harvest.
They're compared with cases worked by hand, and with a plain floating-point version on generated
seasons. It's also only tested that the undamaged twin equals a season without hail, that the
dry-weather loss is never negative, and that the C caller works. None of it has been compared with
real harvests.

Ranges and tables are checked at run time, on every call.
