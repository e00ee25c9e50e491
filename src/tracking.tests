import ./geometry { up }
import ./helpers { pose }

fn lost_for(times: [Duration]) -> Tracking {
  var tracking = Tracking.new()
  tracking.update(pose(up), 1h)
  for elapsed in times { tracking.update(none, elapsed) }
  tracking
}

test "a pose is kept for exactly the grace" {
  expect lost_for([100ms, 0s, 50ms]).pose(150ms) == pose(up)
  expect lost_for([100ms, 50ms, 1us]).pose(150ms) is none
}

test "a grace of 0 keeps nothing, but still gives a pose that's tracked" {
  expect lost_for([0s]).pose(0s) is none
  expect lost_for([]).pose(0s) == pose(up)
}

test "one tracked frame replaces the pose, and starts the count afresh" {
  var tracking = lost_for([each(140ms, 1h)])
  tracking.update(pose(up * 2.0), 10ms)
  tracking.update(none, 150ms)
  expect tracking.pose(150ms) == pose(up * 2.0)
}

test "a pose that has never been tracked has nothing to carry on from" {
  var tracking = Tracking.new()
  tracking.update(none, each(0s, 10ms))
  expect tracking.pose(150ms) is none
}

test "the longest of losses doesn't bring a pose back" {
  longest = Duration.from_ms(Int.max_value())
  expect lost_for(List.filled(20, longest)).pose(150ms) is none
}
