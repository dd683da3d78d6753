// This is shared with the programs in test/, which can't import helpers.tests.

import reach_coder { Rectangle, Sample }

pub fn is_on(screen: Rectangle, sample: Sample) -> Bool {
  0 <= Int(sample.x) - screen.left < screen.width
    and 0 <= Int(sample.y) - screen.top < screen.height
}
