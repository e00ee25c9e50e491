// Someone points straight down among random walls, rails, posts and curbs, near a low platform and
// the edge of the floor. A plain model tries every point of a grid, with none of the package's
// geometry.

import random
import teleport { Block, Room, Settings, Target, Vec3 }
import vectors { vec2, vec3 }
import /src/helpers { between, room_with }
import ./tries { try_down_at }

type Point = vectors.Vec2<F64>

// A box whose length runs `along` a unit vector.
data Item { center: Point, along: Point, half: Point, low: F64, high: F64 }

fn Item.local(self, point: Point) -> Point {
  vec2((point - @center).dot(@along), @along.cross(point - @center))
}

fn Item.gap_to(self, point: Point) -> F64 {
  (@local(point).abs() - @half).max(vec2(0.0, 0.0)).length()
}

// Returns the shares of the way from the origin to `end` at which it goes in and comes out.
fn Item.crossing(self, end: Point) -> (F64, F64) {
  (from, to) = (@local(vec2(0.0, 0.0)), @local(end))
  (a, b) = ((-@half - from).over(to - from), (@half - from).over(to - from))
  (max(0.0, max(a.min(b).x, a.min(b).y)), min(1.0, min(a.max(b).x, a.max(b).y)))
}

fn Item.block(self) -> Block {
  Block {
    center: vec3(@center.x, (@low + @high) / 2.0, @center.y),
    size: vec3(2.0 * @half.x, @high - @low, 2.0 * @half.y),
    yaw: (-@along.y).atan2(@along.x),
  }
}

// Its near side is `gap` from the origin, give or take a slide along its length.
fn random_item(edit rng: random.Rng, gap: F64, half: Point, heights: (F64, F64)) -> Item {
  angle = between(edit rng, -3.2, 3.2)
  along = vec2(angle.cos(), angle.sin())
  slide = between(edit rng, -1.0, 1.0) * min(half.x, 0.5)
  center = along.perpendicular() * (gap + half.y) + along * slide
  Item { center, along, half, low: heights.0, high: heights.1 }
}

data Scene { settings: Settings, floor: Item, platform: Item, items: List<Item> }

fn random_scene(edit rng: random.Rng) -> Scene {
  settings = if rng.chance(0.5) {
    Settings {}
  } else {
    Settings {
      body_radius: between(edit rng, 0.1, 0.4),
      step_height: between(edit rng, 0.1, 0.3),
      ledge_margin: max(between(edit rng, -0.1, 0.5), 0.0),
      help_reach: between(edit rng, 0.2, 0.9),
    }
  }

  var items = List<Item>()
  for at in 0..2 + rng.below(4) {
    half = vec2(between(edit rng, 0.05, 1.0).powi(2), between(edit rng, 0.03, 0.4).powi(2))
    y = 0.04 * F64(rng.below(55))
    heights = [(0.0, 3.0), (y, y + 0.01), (0.0, 0.01 + y / 4.0)][rng.below(3)]
    gap = between(edit rng, 0.01, if at == 0 { settings.body_radius } else { 0.7 })
    items.push(random_item(edit rng, gap, half, heights))
  }

  floor = random_item(edit rng, -between(edit rng, 0.01, 1.5), vec2(9.0, 9.0), (0.0, 0.0))

  // It's half a centimeter off every other height, since surfaces that nearly touch count as one.
  rise = (between(edit rng, 1.0, 100.0 * settings.step_height).floor() - 0.5) / 100.0
  platform = random_item(edit rng, between(edit rng, 0.01, 1.0), vec2(0.6, 0.6), (0.0, rise))
  Scene { settings, floor, platform, items }
}

fn Scene.room(self) -> Room {
  solids = (@items + [@platform]).map(item => item.block())
  room_with(solids, @floor.block().top() + @platform.block().top())
}

fn Scene.height_at(self, point: Point) -> F64 {
  if @platform.gap_to(point) == 0.0 { @platform.high } else { 0.0 }
}

fn Scene.is_in_the_way(self, item: Item, feet: F64) -> Bool {
  item.high > feet + @settings.step_height + 0.001 and item.low <= feet + 1.9
}

fn Scene.can_walk_to(self, end: Point) -> Bool {
  @items.all(item => {
    (enter, leave) = item.crossing(end)
    enter > leave or every at in 0..=20 {
      not @is_in_the_way(item, @height_at(end * (enter + (leave - enter) * F64(at) / 20.0)))
    }
  })
}

fn Scene.fits_at(self, point: Point) -> Bool {
  @items.all(item => {
    is_underfoot = item.gap_to(point) == 0.0
      and item.high > @height_at(point) + 0.002
      and item.low <= @height_at(point) + 1.9
    not is_underfoot
      and not (item.gap_to(point) <= @settings.body_radius
        and @is_in_the_way(item, @height_at(point)))
  })
}

// This leaves out places that are only good because a wall or the platform hides the floor's edge.
fn Scene.is_place(self, point: Point) -> Bool {
  @floor.half.y - @floor.local(point).y.abs() >= @settings.ledge_margin + @allowance_at(point)
    and @fits_at(point)
    and @can_walk_to(point)
}

// A step down is part of the drop beyond it, if the tread between them is narrower than it's high.
// That's found by paces of 5 cm.
fn Scene.allowance_at(self, point: Point) -> F64 {
  if @platform.gap_to(point) <= @settings.ledge_margin { @platform.high + 0.05 } else { 0.0 }
}

const circle: List<Point> = List.filled_by(24, at => {
  angle = F64(at * 15).to_radians()
  vec2(angle.cos(), angle.sin()) * 0.026
})

// Whether it's in the middle of a circle of places that's 5 cm across.
fn Scene.has_room_to_spare(self, point: Point) -> Bool {
  @is_place(point) and circle.all(offset => @is_place(point + offset))
}

// Returns the distance of the nearest place that's on the edge of such a circle.
fn Scene.nearest_roomy(self, limit: F64) -> F64? {
  var nearest: F64? = none
  for i in -47..=47 {
    for j in -47..=47 {
      point = vec2(F64(i), F64(j)) * 0.02
      distance = point.length() - 0.025
      if distance < (nearest else limit) and @has_room_to_spare(point) { nearest = distance }
    }
  }

  nearest
}

// Points down from just above the ground, and checks that letting go does what the target says.
fn checked_target(room: Room, point: Vec3, settings: Settings) -> Target {
  made = try_down_at(room, point, settings, head_height: 0.1, hand_height: 0.05)
  if made.target() is :marker(marker) { expect made.outcome == :jumped(marker) }
  made.target()
}

type Ending = needed_no_help | stepped_clear | stayed_refused

fn aim_in(seed: Int) -> Ending {
  var rng = random.new(seed)
  scene = random_scene(edit rng)
  (room, settings, origin) = (scene.room(), scene.settings, vec3(0.0, 0.0, 0.0))
  unhelped = Settings { ..settings, help_reach: 0.0, help_fall: 0.0 }
  (plain, helped) = (checked_target(room, origin, unhelped), checked_target(room, origin, settings))
  if plain != :refused(:too_tight) {
    expect helped == plain
    return :needed_no_help
  }

  :marker(marker) = helped else {
    expect helped == plain and scene.nearest_roomy(settings.help_reach - 0.005) is none
    return :stayed_refused
  }

  place = marker.position.xz()
  expect place.length() <= settings.help_reach
    and scene.nearest_roomy(place.length() - 0.02) is none
  expect marker.position.y.is_near(scene.height_at(place), 1e-9)
  expect scene.fits_at(place)

  // NOTES.md says that a walk may miss ground that it crosses in under 3 cm.
  (enter, leave) = scene.platform.crossing(place)
  is_clipped = 0.0 < (leave - enter) * place.length() < 0.03
  level = Scene { ..scene, platform: Item { ..scene.platform, high: 0.0 } }
  expect scene.can_walk_to(place) or (is_clipped and level.can_walk_to(place))

  // An aim right at the marker gets it with no help, and no nudge.
  expect checked_target(room, marker.position, unhelped) is :marker(direct)
    and (direct.position - marker.position).length() <= 1e-9

  :stepped_clear
}

test "it steps to the nearest place that the model can walk to" (seed: Int) { _ = aim_in(seed) }

test "the aims among furniture end in every way that they can" {
  endings = List.filled_by(400, seed => aim_in(seed))
  expect Ending.all.all(ending => endings.count(each => each == ending) >= 10)
}

test "a walk may clip the platform's corner under a low ceiling" {
  expect aim_in(14390) == :stepped_clear
}

test "a marker isn't balanced on the very edge of the platform" {
  expect aim_in(24344) == :stepped_clear
}
