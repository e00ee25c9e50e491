// A sloping deck rises, sinks and rocks during the fade, with all sorts of settings, and sometimes
// a door closes on the way to it. Each try is judged with none of the package's geometry.

import random
import teleport { Origin, Outcome, Pose, Room, Settings, Spot, Triangle, Vec3 }
import vectors { vec2, vec3 }
import /src/driver { level_hand }
import /src/helpers { between, mesh, turn, up }
import ./tries { try_in }

type Vec2 = vectors.Vec2<F64>

fn scattered(edit rng: random.Rng, reach: F64) -> Vec2 {
  vec2(between(edit rng, -reach, reach), between(edit rng, -reach, reach))
}

// The deck is a square, and the hull is a closed mesh that lies under it. `gradient` is how far the
// deck rises for each meter along x and z.
data Boat { middle: Vec3, half_width: F64, gradient: Vec2, depth: F64, spot: Vec2? }

fn Boat.on_deck(self, at: Vec2) -> Vec3 {
  vec3(at.x, @middle.y + @gradient.dot(at - @middle.xz()), at.y)
}

fn Boat.to_edge(self, at: Vec2) -> F64 {
  offset = (at - @middle.xz()).abs()
  @half_width - max(offset.x, offset.y)
}

fn Boat.room(self, door: [Triangle] = []) -> Room {
  tops = [vec2(-1.0, -1.0), vec2(1.0, -1.0), vec2(1.0, 1.0), vec2(-1.0, 1.0)].map(
    corner => @on_deck(@middle.xz() + corner * @half_width)
  )

  keel = tops.map(top => top - up * @depth)
  deck = teleport.quad(tops[0], tops[1], tops[2], tops[3])
  var solid = deck + teleport.quad(keel[0], keel[1], keel[2], keel[3]) + door
  for at in 0..4 {
    solid.append(teleport.quad(tops[at], tops[(at + 1) % 4], keel[(at + 1) % 4], keel[at]))
  }

  spots: List<Spot> = if @spot is some(at) { [Spot { position: @on_deck(at) }] } else { [] }
  Room.new(deck, mesh(solid), spots)
}

// The arc runs along -z. The boat is put where it passes, so that it often ends near an edge.
fn random_boat(edit rng: random.Rng, arc: [Vec3], settings: Settings) -> Boat {
  half_width = between(edit rng, 0.6, 1.5)
  passed = arc[arc.size / 3 + rng.below(arc.size / 3)]
  offset = scattered(edit rng, half_width)
  gradient = scattered(edit rng, 0.65 * settings.max_slope_degrees.to_radians().tan())
  middle = passed + vec3(offset.x, gradient.dot(offset), offset.y)
  spot: Vec2? = if rng.chance(0.4) { middle.xz() + scattered(edit rng, half_width) } else { none }
  Boat { middle, half_width, gradient, depth: between(edit rng, 0.01, 1.0), spot }
}

// It either heaves by up to a little over a step, or rocks as well and stays within one.
fn Boat.moved(self, edit rng: random.Rng, step: F64) -> Boat {
  if rng.chance(0.5) {
    return Boat { ..self, middle: @middle + up * between(edit rng, -1.2 * step, 1.2 * step) }
  }

  Boat {
    ..self,
    middle: @middle + up * between(edit rng, -0.8 * step, 0.8 * step),
    gradient: @gradient + scattered(edit rng, 0.03 * step),
  }
}

data Door { triangles: List<Triangle>, is_in_the_way: Bool }

// A door across the arc at `point`, whose top is a little over or under both the arc and the deck.
fn door_at(edit rng: random.Rng, point: Vec3, boat: Boat) -> Door {
  is_in_the_way = rng.chance(0.5)
  is_over_deck = boat.to_edge(point.xz()) > if is_in_the_way { -0.03 } else { 0.0 }
  way = if is_over_deck { max(point.y, boat.on_deck(point.xz()).y) } else { point.y }
  top = way
    + between(edit rng, 0.02 * (1.0 + boat.gradient.length()), 0.2)
      * if is_in_the_way { 1.0 } else { -1.0 }
  (left, right) = (vec3(-9.0, top, point.z), vec3(9.0, top, point.z))
  Door { triangles: teleport.quad(left, right, right - up * 9.0, left - up * 9.0), is_in_the_way }
}

// Returns how the try turned out, or none if no marker was shown.
fn board(seed: Int) -> Outcome? {
  var rng = random.new(seed)
  settings = Settings {
    range: between(edit rng, 5.0, 12.0),
    max_drop: 2.0,
    max_slope_degrees: if rng.chance(0.3) { 5.0 } else { between(edit rng, 20.0, 75.0) },
    body_radius: between(edit rng, 0.05, 0.3),
    step_height: between(edit rng, 0.02, 0.4),
    ledge_margin: between(edit rng, 0.0, 0.4),
  }

  hand = Pose { ..level_hand, turn: turn(0.0, between(edit rng, -0.2, 1.0)) }
  boat = random_boat(edit rng, try_in(Room.new([]), settings, hand: hand).aimed.arc, settings)
  still = try_in(boat.room(), settings, hand: hand)
  :marker(shown) = still.target() else return none
  expect still.outcome == :jumped(shown)

  // The door is on one of the arc's last two legs, if that's clear of the body.
  moved = boat.moved(edit rng, settings.step_height)
  arc = still.aimed.arc
  leg = max(arc.size - 1 - rng.below(2), 1)
  point = arc[leg - 1].mix(arc[leg], between(edit rng, 0.0, 0.9))
  has_door = rng.chance(0.6) and point.z > shown.position.z + settings.body_radius
  door = if has_door {
    door_at(edit rng, point, moved)
  } else {
    Door { triangles: [], is_in_the_way: false }
  }

  last = try_in(boat.room(), settings, later: moved.room(door.triangles), hand: hand)
  feet = moved.on_deck(shown.position.xz())
  if (feet.y - shown.position.y).abs() > settings.step_height {
    expect last.outcome == :refused(:no_ground) and last.origin == Origin {}
  } else if moved.gradient.length().atan().to_degrees() > settings.max_slope_degrees {
    expect last.outcome == :refused(:too_steep) and last.origin == Origin {}
  } else if door.is_in_the_way {
    expect last.outcome == :refused(:way_blocked) and last.origin == Origin {}
  } else {
    expect last.outcome is :jumped(marker)
      and (marker.position - feet).length() <= 1e-9
      and (marker.normal.xz() / marker.normal.y + moved.gradient).length() <= 1e-9
      and (marker.facing, marker.spot) == (shown.facing, shown.spot)

    expect (last.origin.to_world(up * 1.6) - feet - up * 1.6).length() <= 1e-9
  }

  last.outcome
}

test "a boat is landed on unless it has moved too far, or a door is in the way" (seed: Int) {
  _ = board(seed)
}

test "the tries at boats end in every way that they can" {
  var outcomes = List<Outcome>()
  for seed in 0..400 {
    if board(seed) is some(outcome) { outcomes.push(outcome) }
  }

  expect outcomes.count(outcome => outcome is :jumped(_)) >= 150
  expect outcomes.has(:refused(:no_ground)) and outcomes.has(:refused(:way_blocked))
}

test "a rocking boat's near edge may rise into the arc, by more than the marker does" {
  expect board(each(5196, 6078, 102781)) is some(:jumped(_))
}

test "the arc may end within 2 mm of a rising boat's edge" {
  expect board(each(56915, 60817, 72842)) is some(:jumped(_))
}

test "a boat may rock past the slope limit" { expect board(110798) == :refused(:too_steep) }

// Things that hang over a rising deck

// It's right across the deck at this z, and hangs by `gap` above it.
fn Boat.hung(self, z: F64, gap: F64, height: F64) -> List<Triangle> {
  (left, right) = (@on_deck(vec2(-9.0, z)) + up * gap, @on_deck(vec2(9.0, z)) + up * gap)
  teleport.quad(left, right, right + up * height, left + up * height)
}

type Place = covered_arc | open_arc | nudge | way_to_spot

// The deck rises, and a door or a bar comes down over some part of the way. Returns which part, and
// whether that blocked it, or none if the try can't be judged.
fn duck(seed: Int) -> (Place, Bool)? {
  var rng = random.new(seed)
  settings = Settings {
    max_drop: 2.0,
    body_radius: 0.02,
    step_height: between(edit rng, 0.1, 0.4),
    ledge_margin: between(edit rng, 0.2, 0.5),
  }

  hand = Pose { ..level_hand, turn: turn(0.0, between(edit rng, -0.2, 0.5)) }
  boat = random_boat(edit rng, try_in(Room.new([]), settings, hand: hand).aimed.arc, settings)
  aimed = try_in(boat.room(), settings, hand: hand).aimed
  some(:marker(shown)) = aimed.target else return none
  (end, step) = (aimed.arc[aimed.arc.size - 1], settings.step_height)
  rise = step * between(edit rng, 0.1, 1.0)
  risen = Boat { ..boat, middle: boat.middle + up * rise }

  is_on_arc = shown.position.z > end.z - 0.1 or rng.chance(0.3)
  (share, leg) = (rng.float(), max(aimed.arc.size - 1 - rng.below(3), 1))
  point = if is_on_arc {
    aimed.arc[leg - 1].mix(aimed.arc[leg], share)
  } else {
    end.mix(shown.position, share)
  }

  // NOTES.md allows a centimeter or two, so nothing that's nearer than this to a limit is judged.
  slack = 0.02
  gap = between(edit rng, 0.004, 1.5 * step)
  is_near_ends = point.z < shown.position.z + 0.03 or (point.z - end.z).abs() < slack
  if is_near_ends or risen.to_edge(point.xz()) < slack or (gap - step).abs() < slack { return none }

  // After the arc, the way has this height above a deck that's still.
  height = if shown.spot is none { step } else { share * 0.95 }
  depth = risen.on_deck(point.xz()).y - point.y
  (place, is_blocked): (Place, Bool) = if not is_on_arc {
    if gap > min(height, step) - slack and gap < max(height, step) + slack { return none }
    (if shown.spot is none { :nudge } else { :way_to_spot }, gap < step)
  } else if depth > slack {
    (:covered_arc, gap < step)
  } else if slack < -depth < gap - slack {
    (:open_arc, false)
  } else {
    return none
  }

  door = risen.hung(point.z, gap, if is_on_arc and rng.chance(0.5) { slack } else { 9.0 })
  outcome = try_in(boat.room(), settings, later: risen.room(door), hand: hand).outcome
  expect if is_blocked { outcome == :refused(:way_blocked) } else { outcome is :jumped(_) }
  (place, is_blocked)
}

test "rising ground never takes me under anything that's less than a step above it" (seed: Int) {
  _ = duck(seed)
}

test "things are hung over every part of the way, both low enough to block it and not" {
  tries = List.filled_by(3000, seed => duck(seed)).filter_map(each => each)
  for place in Place.all {
    expect tries.count(each => each == (place, false)) >= 5
    expect place == :open_arc or tries.count(each => each == (place, true)) >= 5
  }
}

test "a door across a nudge blocks it, even if the arc only just reached the deck" {
  expect duck(24712) == (:nudge, true)
}
