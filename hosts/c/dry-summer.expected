               | the field             | its undamaged twin
day stage      | leaves    soil supply | leaves    soil supply
 10 seedling   |   100%  354 mm   100% |   100%  354 mm   100%
 20 seedling   |   100%  348 mm   100% |   100%  348 mm   100%
 30 seedling   |   100%  351 mm   100% |   100%  351 mm   100%
 40 leafing    |   100%  361 mm   100% |   100%  361 mm   100%
 50 leafing    |   100%  334 mm   100% |   100%  334 mm   100%
 60 stretching |   100%  287 mm   100% |   100%  287 mm   100%
 70 stretching |   100%  238 mm    79% |   100%  238 mm    79%
 76 silking    |    45%  237 mm    81% |   100%  237 mm    81%  hail: 23.4% lost for good
 80 silking    |    45%  228 mm    71% |   100%  228 mm    71%
 90 filling    |    45%  206 mm    43% |   100%  203 mm    39%
100 filling    |    45%  204 mm    41% |   100%  199 mm    35%
110 filling    |    45%  245 mm    90% |   100%  242 mm    87%
120 denting    |    45%  226 mm    66% |   100%  219 mm    58%
130 denting    |    45%  231 mm    71% |   100%  221 mm    60%
140 denting    |    45%  228 mm    67% |   100%  217 mm    55%
143 denting    |    45%  229 mm   100% |   100%  219 mm   100%

Harvest                        44142 kg
  without the hail             78300 kg
  without the dry weather      66573 kg
  without either              132000 kg
Loss                           87858 kg
  to hail                      34158 kg
  to dry weather               22431 kg
  shared                       31269 kg
