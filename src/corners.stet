// The places that are clear of every brink that's been found so far, as seen from above.
//
// Each brink rules out a circle around it. The nearest place outside all the circles is either the
// nearest point of one, or a corner where two of them cross, so only those are kept.

import vectors

// It's measured from where the arc came down.
pub type Offset = vectors.Vec2<F64>

pub type Corners { clearance: F64, reach: F64, brinks: List<Offset>, places: List<Offset> }

// A place has to be `clearance` from every brink, and no farther out than `reach`.
pub fn Corners.new(clearance: F64, reach: F64) -> Corners {
  Corners { clearance, reach, brinks: [], places: [] }
}

pub fn Corners.add_brink(edit self, brink: Offset) {
  @places.retain(place => (place - brink).length() >= @clearance)
  if brink.normalize() is some(outward) { @offer(brink - outward * @clearance) }

  for at in 0..@brinks.size {
    half = (@brinks[at] - brink) / 2.0
    if half.length() >= @clearance { continue }
    across = half.perpendicular().normalize() else continue
    aside = across * (@clearance * @clearance - half.length_squared()).sqrt()
    @offer(brink + half + aside)
    @offer(brink + half - aside)
  }

  @brinks.push(brink)
}

fn Corners.offer(edit self, place: Offset) {
  // The allowance keeps rounding from putting a corner inside one of its own circles.
  is_clear =
    place.length() <= @reach and @brinks.all(brink => (place - brink).length() >= @clearance - 1e-9)
  if is_clear { @places.push(place) }
}

// Returns the nearest place that hasn't been taken yet.
pub fn Corners.take_nearest(edit self) -> Offset? {
  @places.swap_remove(try @places.find_min_by(place => place.length()))
}
