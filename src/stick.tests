import ./helpers { Degrees, centered, is_heading, tilted }

// Gives the same reading every 10 ms, and returns how many releases that made.
fn Stick.hold(edit self, tilt: Tilt, ms: Int, is_tracked: Bool = true) -> Int {
  var releases = 0
  for _ in 0..ms / 10 {
    if @update(tilt, is_tracked, 10ms, Settings {}) { releases += 1 }
  }

  releases
}

fn aiming_at(degrees: Int) -> Stick {
  var stick = Stick.new()
  _ = stick.hold(centered, 10) + stick.hold(tilted(0), 100) + stick.hold(tilted(degrees), 100)
  stick
}

test "a push and a return make one release" {
  var stick = aiming_at(0)
  expect stick.hold(tilted(0, 0.5), 500) == 0
  expect stick.hold(centered, 500) == 1
}

type Percent = Int where 31 <= it <= 100
type SpringBack = List<(Degrees, Percent)> where it.size <= 4

test "nothing in the last 40 ms changes the choice" (chosen: Degrees, spring_back: SpringBack) {
  var stick = aiming_at(chosen)
  for (degrees, percent) in spring_back {
    _ = stick.hold(tilted(degrees, F64(percent) / 100.0), 10)
  }

  expect stick.choice() is some(angle) and is_heading(angle, chosen)
  expect stick.hold(centered, 10) == 1
}

test "a bounce after a release doesn't start another aim" {
  var stick = aiming_at(180)
  expect stick.hold(centered, 10) == 1
  expect stick.hold(tilted(0), 40) + stick.hold(centered, 100) == 0
}

test "bounces to the rim don't add up to a choice" {
  var stick = aiming_at(0)
  for _ in 0..10 {
    _ = stick.hold(tilted(90), 30) + stick.hold(tilted(90, 0.5), 10)
  }

  expect stick.choice() is some(angle) and is_heading(angle, 0)
}

test "a push aims if it's within 45 degrees of forward, and far enough out" {
  var stick = Stick.new()
  (degrees, amount) = (each(-44, 44), each(0.79, 0.81))
  _ = stick.hold(centered, 10) + stick.hold(tilted(degrees, amount), 50)
  expect stick.hold(tilted(degrees, 0.29), 10) == if amount > 0.8 { 1 } else { 0 }
}

test "a push to the side or back doesn't aim" {
  var stick = Stick.new()
  expect stick.hold(centered, 10) + stick.hold(tilted(each(-90, 46, 180)), 500) == 0
  expect stick.choice() is none and stick.hold(centered, 10) == 0
}

test "at the start or after a cancel, the stick has to be centered before it aims" {
  var stick = aiming_at(0)
  if each(true, false) { stick.cancel() } else { stick = Stick.new() }
  expect stick.hold(tilted(0), 500) + stick.hold(centered, 10) == 0
  expect stick.hold(tilted(0), 50) + stick.hold(centered, 10) == 1
}

test "an untracked controller's centered stick counts at the start, but not after a cancel" {
  var stick = Stick.new()
  is_canceled = each(true, false)
  if is_canceled { stick.cancel() }
  _ = stick.hold(centered, 10, is_tracked: false) + stick.hold(tilted(0), 100)
  expect (stick.choice() is none) == is_canceled
}

test "readings don't pile up, even while the clock stands still" {
  var stick = aiming_at(0)
  elapsed = each(0s, 10ms)
  for _ in 0..1000 { _ = stick.update(tilted(0), true, elapsed, Settings {}) }
  expect stick.unsettled.size == 4
}

test "with no settle time, the stick aims even while the clock stands still" {
  var stick = Stick.new()
  for tilt in [centered, tilted(0)] {
    _ = stick.update(tilt, true, 0s, Settings { settle_time: 0s })
  }

  expect stick.choice() is some(angle) and is_heading(angle, 0)
}

type Ticks = Int where 0 <= it <= 5

test "a held angle is chosen just when it's been held for the settle time" (
  degrees: Degrees,
  settle: Ticks,
  frames: List<Ticks>,
) {
  settings = Settings { settle_time: 10ms * settle }
  var stick = aiming_at(0), held = 0
  for at, ticks in frames {
    _ = stick.update(tilted(degrees), true, 10ms * ticks, settings)
    if at > 0 { held += ticks }
    expect stick.choice() is some(angle)
      and is_heading(angle, if held >= settle { degrees } else { 0 })
  }
}
