// Reads the thumbstick's gesture: push forward to aim, roll around the rim to choose a facing, and
// let go to jump.
//
// A stick that's let go leaves the rim crookedly, and may bounce right across to the other side. So
// a reading only counts once the stick has stayed at the rim for a moment after it.

import math { pi }
import vectors
import ./settings { Settings }

// x is to the right and y is forward, each from -1 to 1.
pub type Tilt = vectors.Vec2<F64>

// While it's aiming, the phase holds the chosen angle, in radians to the left of forward.
type Phase = waiting_for_center | canceled | ready | aiming(F64)

data Sample { angle: F64, age: Duration }

// A stick that's already pushed at the start, as it may be from a menu, has to be let go first.
pub type Stick { phase: Phase = :waiting_for_center, unsettled: List<Sample> = [] }

pub fn Stick.new() -> Stick { Stick {} }

// Returns the angle that's been chosen, or none if the person isn't aiming.
pub fn Stick.choice(self) -> F64? {
  if @phase is :aiming(angle) { angle } else { none }
}

// Whether it's still waiting, after a cancel, to be centered on a tracked controller.
pub fn Stick.is_canceled(self) -> Bool { @phase is :canceled }

// Whether this angle is the choice, and no reading of another has waited for longer than `age`.
pub spec fn Stick.has_held(self, angle: F64, age: Duration) -> Bool {
  identical(@choice(), some(angle))
    and every sample in @unsettled { identical(sample.angle, angle) or sample.age <= age }
}

// Whether this angle isn't the choice, and no reading of it has waited for longer than `age`.
pub spec fn Stick.is_new(self, angle: F64, age: Duration) -> Bool {
  not identical(@choice(), some(angle))
    and every sample in @unsettled { not identical(sample.angle, angle) or sample.age <= age }
}

pub fn is_pushed(tilt: Tilt, settings: Settings) -> Bool { tilt.length() >= settings.pushed_tilt }

pub fn is_centered(tilt: Tilt, settings: Settings) -> Bool {
  tilt.length() <= settings.centered_tilt
}

// Takes one reading, and returns whether it's the release that ends an aim. `is_tracked` says
// whether the controller is really tracked in this frame.
pub fn Stick.update(
  edit self,
  tilt: Tilt,
  is_tracked: Bool,
  elapsed: Duration,
  settings: Settings,
) -> Bool {
  claim result == ((old self).choice() is not none and is_centered(tilt, settings))
  claim if is_centered(tilt, settings) { @choice() is none }

  // A cancel holds until the stick is centered on a tracked controller.
  claim @is_canceled()
    == ((old self).is_canceled() and not (is_tracked and is_centered(tilt, settings)))

  // On the way back from the rim, the choice stays as it was.
  claim if not is_pushed(tilt, settings) and not is_centered(tilt, settings) {
    identical(@choice(), (old self).choice())
  }

  // Nor does it change at the rim, until a reading of another angle is as old as the settle time.
  claim every angle: F64, age: Duration {
    if (old self).has_held(angle, age)
        and 0s <= age
        and 0s <= elapsed
        and age + elapsed < settings.settle_time {
      is_centered(tilt, settings) or @has_held(angle, age + elapsed)
    }
  }

  // However the thumb has trembled, an angle isn't chosen until it's as old as the settle time.
  claim every angle: F64, age: Duration {
    if (old self).is_new(angle, age)
        and 0s <= age
        and 0s <= elapsed
        and age + elapsed < settings.settle_time {
      @is_new(angle, age + elapsed)
    }
  }

  // A controller that drops out may read as a centered stick, which mustn't undo a cancel.
  if @is_canceled() and not is_tracked { return false }

  if is_centered(tilt, settings) {
    was_aiming = @phase is :aiming(_)
    self = Stick { phase: :ready }
    return was_aiming
  }

  if not is_pushed(tilt, settings) {
    @unsettled.clear()
    return false
  }

  for edit sample in @unsettled { sample.age += elapsed }

  // Of several readings at one instant, only the last is kept, so they can't pile up.
  @unsettled.retain(sample => sample.age > 0s)
  @unsettled.push(Sample { angle: (-tilt.x).atan2(tilt.y), age: 0s })

  for sample in @unsettled {
    if sample.age >= settings.settle_time { @phase = after_settling(@phase, sample.angle) }
  }

  @unsettled.retain(sample => sample.age < settings.settle_time)
  false
}

// Only a push within 45 degrees of forward starts an aim, which leaves the sides for snap turns.
fn after_settling(phase: Phase, angle: F64) -> Phase {
  match phase {
    :waiting_for_center | :canceled => phase
    :ready => if angle.abs() <= pi / 4.0 { :aiming(angle) } else { phase }
    :aiming(_) => :aiming(angle)
  }
}

// Ends the aim with no release.
pub fn Stick.cancel(edit self) {
  claim @choice() is none and @is_canceled()

  self = Stick { phase: :canceled }
}
