               | the field             | its undamaged twin
day stage      | leaves    soil supply | leaves    soil supply
 10 seedling   |   100%  354 mm   100% |   100%  354 mm   100%
 20 seedling   |   100%  348 mm   100% |   100%  348 mm   100%
 30 seedling   |   100%  351 mm   100% |   100%  351 mm   100%
 40 leafing    |   100%  361 mm   100% |   100%  361 mm   100%
 50 leafing    |   100%  334 mm   100% |   100%  334 mm   100%
 60 stretching |   100%  286 mm   100% |   100%  286 mm   100%
 70 stretching |   100%  237 mm    78% |   100%  237 mm    78%
 76 silking    |    45%  237 mm    80% |   100%  237 mm    80%  hail: 23.4% lost for good
 80 silking    |    45%  228 mm    68% |   100%  228 mm    71%
 90 filling    |    45%  206 mm    42% |   100%  203 mm    39%
100 filling    |    45%  204 mm    39% |   100%  199 mm    34%
110 filling    |    45%  245 mm    87% |   100%  242 mm    86%
120 denting    |    45%  226 mm    65% |   100%  219 mm    57%
130 denting    |    45%  231 mm    70% |   100%  221 mm    59%
140 denting    |    45%  228 mm    65% |   100%  217 mm    54%
143 denting    |    45%  229 mm   100% |   100%  219 mm   100%

Harvest                        42992 kg
  without the hail             77452 kg
  without the dry weather      66573 kg
  without either              132000 kg
Loss                           89008 kg
  to hail                      34460 kg
  to dry weather               23581 kg
  shared                       30967 kg
