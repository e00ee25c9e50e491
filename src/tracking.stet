// Rides out short losses of tracking, by keeping the last pose of a headset or a controller.

import ./geometry { Pose }
import ./settings { Span }

// `missing_for` is none if the latest frame had a pose.
pub type Tracking { last: Pose? = none, missing_for: Span? = none }

pub fn Tracking.new() -> Tracking { Tracking {} }

// Takes one frame's reading, which is none if the pose is missing.
pub fn Tracking.update(edit self, reading: Pose?, elapsed: Span) {
  if reading is none {
    @missing_for = (@missing_for else 0s) + elapsed
  } else {
    self = Tracking { last: reading }
  }
}

// Returns the last tracked pose, unless it's been missing for longer than the grace. A grace of 0
// doesn't even cover a loss that has taken no time.
pub fn Tracking.pose(self, grace: Span) -> Pose? {
  if @missing_for is some(time) and (time > grace or grace == 0s) { none } else { @last }
}

// Whether the latest frame had this pose, or it's the last one that was tracked, this long ago.
pub spec fn Tracking.has_kept(self, pose: Pose?, age: Duration) -> Bool {
  identical(@last, pose) and (@missing_for else 0s) == age
}
