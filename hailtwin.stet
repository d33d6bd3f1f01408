// Separates the yield that a field lost to hail from the yield that it lost to dry weather.

must not panic

import ./src/crop
import ./src/season
