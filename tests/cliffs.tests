// Someone points straight down at uneven ground that ends in a cliff, with all sorts of settings.
// The land is one cross section, drawn out sideways, so each landing is judged by its distance from
// the brink alone.

import random
import teleport { Room, Settings, Triangle }
import vectors { vec2, vec3 }
import extra/space
import /src/helpers { between, turn }
import ./tries { try_down_at }

// A point of the cross section. The brink is at (0, 0), and the land is where x is negative.
type Point = vectors.Vec2<F64>

// The body has no width, so that only ledges decide where it can land.
fn random_settings(edit rng: random.Rng) -> Settings {
  Settings {
    max_slope_degrees: between(edit rng, 10.0, 50.0),
    step_height: between(edit rng, 0.0, 0.3),
    ledge_margin: between(edit rng, 0.1, 1.0),
    body_radius: 0.0,
  }
}

// Returns gentle slopes and low steps, from the brink to 4 m inland.
fn easy_land(edit rng: random.Rng, settings: Settings) -> List<Point> {
  var here = vec2(0.0, 0.0), points: List<Point> = [vec2(0.0, 0.0)]
  while here.x > -4.0 {
    moves: List<Point> = if rng.chance(0.7) {
      slope = between(edit rng, -1.0, 1.0) * settings.max_slope_degrees.to_radians().tan()
      [vec2(-1.0, slope) * between(edit rng, 0.05, 0.6)]
    } else {
      riser = between(edit rng, -1.0, 1.0) * settings.step_height
      tread = vec2(-0.06 - riser.abs(), 0.0)
      [tread, vec2(0.0, riser), tread]
    }

    for move in moves {
      here += move
      points.push(here)
    }
  }

  points
}

// Returns level paving stones, from the brink to 4 m inland. Between each two is a groove or a
// step, with slanted sides, that's lower than the step height and narrower than 0.35 margins.
fn paved_land(edit rng: random.Rng, settings: Settings) -> List<Point> {
  var here = vec2(0.0, 0.0), points: List<Point> = [vec2(0.0, 0.0)]
  while here.x > -4.0 {
    height = between(edit rng, 0.0, min(settings.step_height, settings.ledge_margin / 4.0))
    side = vec2(-height / between(edit rng, 55.0, 89.0).to_radians().tan(), height)
    stone = vec2(-between(edit rng, 0.1, 0.3) - settings.step_height, 0.0)
    down = vec2(side.x, -side.y)
    joints: List<List<Point>> = [[side], [down], [down, side]]
    for move in [stone][..] + joints[rng.below(3)] {
      here += move
      points.push(here)
    }
  }

  points
}

// Returns the face of a cliff that's 3 m high, from its foot to just below the brink. It's too
// steep for anyone, but each piece of it may be level, sheer or sloping.
fn cliff_face(edit rng: random.Rng, settings: Settings) -> List<Point> {
  var here = vec2(0.0, 0.0), points = List<Point>()
  while here.y > -3.0 {
    fall = between(edit rng, 0.01, settings.step_height + 0.02)
    run = fall / between(edit rng, 70.0, 85.0).to_radians().tan()
    points.push(here + vec2(run * if rng.chance(0.7) { 0.0 } else { rng.float() }, -fall))
    here += vec2(run, -fall)
    points.push(here)
  }

  points.reversed()
}

fn piece_at(land: [Point], x: F64) -> (Point, Point) {
  at = land.find_where(point => point.x < x) else panic("the land reaches that far")
  (land[at - 1], land[at])
}

fn height_at(land: [Point], x: F64) -> F64 {
  (near, far) = piece_at(land, x)
  near.mix(far, (near.x - x) / (near.x - far.x)).y
}

fn is_steep_at(land: [Point], x: F64, settings: Settings) -> Bool {
  (near, far) = piece_at(land, x)
  (near.y - far.y).abs().atan2(near.x - far.x).to_degrees() > settings.max_slope_degrees
}

fn drawn_out(section: [Point], swing: space.Quat<F64>) -> List<Triangle> {
  var triangles = List<Triangle>()
  for at in 1..section.size {
    (a, b) = (section[at - 1], section[at])
    [p, q, r, s] = [(a, 9.0), (a, -9.0), (b, -9.0), (b, 9.0)].map(
      ((point, z)) => swing.rotate(vec3(point.x, point.y, z))
    ) else panic("there are four corners")
    triangles.append(teleport.quad(p, q, r, s))
  }

  triangles
}

// Every aim at gentle ground gets a marker. One near the brink is moved back to the margin, and any
// other stays. `slack` is how far out from the brink the cliff may be taken to begin.
fn expect_only_the_brink_to_count(
  edit rng: random.Rng,
  land: [Point],
  settings: Settings,
  slack: F64 = 0.0,
) {
  swing = turn(between(edit rng, -3.2, 3.2))
  room = Room.new(drawn_out(land, swing))
  margin = settings.ledge_margin

  // A nudge that would end on the side of a groove or a step goes on to the ground beyond it.
  ends_badly = [-0.99 * margin, -margin - 0.01].any(x => is_steep_at(land, x, settings))
    or land.any(
      point => 0.99 * margin <= -point.x <= margin + 0.01 and is_steep_at(land, point.x, settings)
    )
  farthest = if ends_badly { 1.35 * margin + 0.06 } else { margin + 0.01 }
  for _ in 0..10 {
    x = -between(edit rng, 0.001, 2.0 * margin)
    aim = swing.rotate(vec3(x, height_at(land, x), 0.0))
    target = try_down_at(room, aim, settings).target()
    if is_steep_at(land, x, settings) {
      expect target == :refused(:too_steep)
      continue
    }

    :marker(marker) = target else panic("{target} at {x}")
    inland = -marker.position.dot(swing.rotate(vec3(1.0, 0.0, 0.0)))
    if -x > margin {
      expect (marker.position - aim).length() <= 1e-9
    } else {
      expect 0.99 * margin - slack <= inland <= farthest
    }
  }
}

test "slopes and steps don't hide a cliff, or stop a nudge" (seed: Int) {
  var rng = random.new(seed)
  settings = random_settings(edit rng)
  expect_only_the_brink_to_count(edit rng, easy_land(edit rng, settings), settings)
}

test "a cliff is a ledge, whatever its face is made of" (seed: Int) {
  var rng = random.new(seed)
  settings = random_settings(edit rng)
  land = cliff_face(edit rng, settings) + easy_land(edit rng, settings)

  // The top 6 cm of the face, which reach 2.2 cm out, can't be told from a slope within one pace.
  expect_only_the_brink_to_count(edit rng, land, settings, slack: 0.022)
}

test "grooves and bevels aren't ledges" (seed: Int) {
  var rng = random.new(seed)
  settings = random_settings(edit rng)
  expect_only_the_brink_to_count(edit rng, paved_land(edit rng, settings), settings)
}

test "a long slope that's too steep is a ledge, even if it's only just too steep" (seed: Int) {
  var rng = random.new(seed)
  settings = random_settings(edit rng)
  steepness = between(edit rng, settings.max_slope_degrees + 0.1, 70.0).to_radians()
  foot = vec2(steepness.cos(), -steepness.sin()) * 5.0
  land = [foot][..] + easy_land(edit rng, settings)
  expect_only_the_brink_to_count(edit rng, land, settings)
}
