// What a caller of `encode` asks for.

import ./corrections { Tolerance }
import ./trace { Rectangle, Region }

pub data Settings {
  error_limit: u16,
  regions: [Region],
  turn_size: u16 = 0,
  screen: Rectangle? = none,
}

// The part that each point has to meet by itself. The turn size and the screen act through the
// aims.
pub fn Settings.tolerance(self) -> Tolerance {
  Tolerance { error_limit: @error_limit, regions: @regions }
}
