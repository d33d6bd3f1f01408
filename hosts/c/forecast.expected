               | the field             | its undamaged twin
day stage      | leaves    soil supply | leaves    soil supply
 10 seedling   |   100%  354 mm   100% |   100%  354 mm   100%
 20 seedling   |   100%  348 mm   100% |   100%  348 mm   100%
 30 seedling   |   100%  351 mm   100% |   100%  351 mm   100%
 40 leafing    |   100%  361 mm   100% |   100%  361 mm   100%
 50 leafing    |   100%  334 mm   100% |   100%  334 mm   100%
 60 stretching |   100%  287 mm   100% |   100%  287 mm   100%
 70 stretching |   100%  238 mm    79% |   100%  238 mm    79%
 76 silking    |    45%  237 mm    81% |   100%  237 mm    81%  hail: 23.4% lost for good
 80 silking    |    45%  228 mm    71% |   100%  228 mm    71%
 86 filling    |    45%  216 mm    55% |   100%  215 mm    55%

FORECAST: the expected settlement, if there's no more hail
Harvest                        44720 kg
  without the hail             80224 kg
  without the dry weather      66573 kg
  without either              132000 kg
Loss                           87280 kg
  to hail                      35504 kg
  to dry weather               21853 kg
  shared                       29923 kg

Low hail loss                  20179 kg  rainless
Middle hail loss               34158 kg  dry
High hail loss                 52176 kg  wet
0 of 3 years didn't ripen
