// People of all heights, with all sorts of settings, aim across a sloping deck among loose
// triangles. Sometimes a door closes as they let go. Each try is judged with none of the package's
// geometry.

import random
import teleport { Marker, Origin, Outcome, Pose, Room, Settings, Triangle, Vec3 }
import vectors { vec3 }
import /src/helpers { between, mesh, pose, turn, up }
import ./tries { Try, try_in }

// The deck is a square around the origin, with a drop on every side.
const half_width = 4.0

// No panel is so near an edge that it could count as a railing.
const panel_spread = 2.6
const panel_reach = 0.5

data Scene {
  settings: Settings,
  eye_height: F64,
  // How far the deck rises for each meter along x and z.
  gradient: vectors.Vec2<F64>,
  panels: List<Triangle>,
}

fn scattered(edit rng: random.Rng, reach: F64) -> Vec3 {
  vec3(rng.float() - 0.5, rng.float() - 0.5, rng.float() - 0.5) * (2.0 * reach)
}

fn random_scene(edit rng: random.Rng) -> Scene {
  settings = Settings {
    range: between(edit rng, 2.0, 6.0),
    max_slope_degrees: between(edit rng, 15.0, 50.0),
    headroom: between(edit rng, 1.0, 2.2),
    body_radius: between(edit rng, 0.05, 0.5),
    step_height: between(edit rng, 0.0, 0.4),
    ledge_margin: between(edit rng, 0.1, 0.6),
    help_reach: 0.0,
    help_fall: 0.0,
  }

  eye_height = between(edit rng, 0.9, 2.1)
  var scene = Scene { settings, eye_height, gradient: scattered(edit rng, 0.6).xz(), panels: [] }
  for _ in 0..30 {
    center = scene.on_deck(scattered(edit rng, panel_spread), between(edit rng, 0.0, 2.6))
    scene.panels.push(Triangle {
      a: center + scattered(edit rng, panel_reach),
      b: center + scattered(edit rng, panel_reach),
      c: center + scattered(edit rng, panel_reach),
    })
  }

  scene
}

fn Scene.on_deck(self, point: Vec3, height: F64 = 0.0) -> Vec3 {
  vec3(point.x, @gradient.dot(point.xz()) + height, point.z)
}

fn Scene.room(self, door: [Triangle] = []) -> Room {
  corners = [(-1.0, -1.0), (1.0, -1.0), (1.0, 1.0), (-1.0, 1.0)].map(
    ((x, z)) => @on_deck(vec3(x, 0.0, z) * half_width)
  )
  deck = teleport.quad(corners[0], corners[1], corners[2], corners[3])
  Room.new(deck, mesh(@panels + door))
}

fn Scene.is_too_steep(self) -> Bool {
  @gradient.length().atan().to_degrees() > @settings.max_slope_degrees
}

// Whether any of a grid of points on the panels is in the body, grown by `slack`. Every point of a
// panel is within 0.1 of one of them.
fn Scene.has_panel_in_body(self, feet: Vec3, slack: F64) -> Bool {
  radius = @settings.body_radius + slack
  bottom = max(@settings.step_height, @settings.body_radius * @gradient.length()) + 0.002 - slack
  top = max(@settings.headroom, @eye_height + 0.15) + slack
  for panel in @panels {
    if (panel.a - feet).xz().length() > radius + 3.0 * panel_reach { continue }
    for i in 0..=20 {
      for j in 0..=20 - i {
        p = (panel.a * F64(i) + panel.b * F64(j) + panel.c * F64(20 - i - j)) / 20.0 - feet
        if p.x.hypot(p.z) <= radius and bottom <= p.y <= top { return true }
      }
    }
  }

  false
}

// Says which side of the plane through the first three points the last one is on.
fn side(a: Vec3, b: Vec3, c: Vec3, point: Vec3) -> Bool {
  (b - a).cross(c - a).dot(point - a) > 0.0
}

fn pierces(from: Vec3, to: Vec3, panel: Triangle) -> Bool {
  Triangle { a, b, c } = panel
  side(a, b, c, from) != side(a, b, c, to)
    and side(from, to, a, b) == side(from, to, b, c)
    and side(from, to, b, c) == side(from, to, c, a)
}

fn to_edge(point: Vec3) -> F64 { half_width - max(point.x.abs(), point.z.abs()) }

fn Scene.expect_safe(self, eyes: Vec3, arc: [Vec3], marker: Marker) {
  feet = marker.position
  expect (feet - @on_deck(feet)).length() <= 1e-9 and not @is_too_steep()
  expect not @has_panel_in_body(feet, 0.0)
  expect to_edge(feet) >= 0.99 * @settings.ledge_margin
  expect (feet - arc[arc.size - 1]).xz().length() <= 2.0 * @settings.ledge_margin

  way = [eyes] + arc
  for at in 1..way.size {
    expect not @panels.any(panel => pierces(way[at - 1], way[at], panel))
  }
}

// An arc that ends on the deck, clear of its edges, is only refused for a reason that's true.
fn Scene.expect_reason(self, arc: [Vec3], reason: teleport.Refusal) {
  end = arc.last() else return
  is_on_deck = (end - @on_deck(end)).length() <= 1e-9
  if not is_on_deck or to_edge(end) <= @settings.ledge_margin { return }
  expect match reason {
    :too_steep => @is_too_steep()
    :no_headroom | :too_tight => @has_panel_in_body(end, 0.1)
      or @panels.any(panel => pierces(end, end + vec3(0.0, 0.7, 0.0), panel))
    else => false
  }
}

fn door_at(x: F64) -> List<Triangle> {
  teleport.quad(
    vec3(x, -50.0, -50.0),
    vec3(x, -50.0, 50.0),
    vec3(x, 50.0, 50.0),
    vec3(x, 50.0, -50.0),
  )
}

// Returns how each try turned out.
fn wander(seed: Int, tries: Int) -> List<Outcome> {
  var rng = random.new(seed), outcomes = List<Outcome>()
  scene = random_scene(edit rng)
  room = scene.room()
  head = pose(up * scene.eye_height)
  for _ in 0..tries {
    origin = Origin {
      position: scene.on_deck(scattered(edit rng, 3.5)),
      yaw: between(edit rng, -3.2, 3.2),
    }

    eyes = origin.position + head.at
    hand = Pose {
      at: head.at + vec3(0.2, -0.4, -0.3),
      turn: turn(0.0, between(edit rng, -1.2, 0.5)),
    }

    door: F64? = if rng.chance(0.4) { eyes.x + between(edit rng, -2.0, 2.0) } else { none }
    later = if door is some(x) { scene.room(door_at(x)) } else { copy room }

    made = try_in(room, scene.settings, later, origin: origin, head: head, hand: hand)
    Try { aimed, outcome, .. } = made
    match made.target() {
      :refused(reason) => {
        scene.expect_reason(aimed.arc, reason)
        expect outcome == :refused(reason)
      }
      :marker(marker) => {
        scene.expect_safe(eyes, aimed.arc, marker)
        feet = marker.position
        if door is some(x) and (x - feet.x).abs() <= scene.settings.body_radius {
          expect outcome is :refused(:too_tight | :no_headroom)
        } else if door is some(x) and is_crossed(x, [eyes] + aimed.arc + [feet]) {
          expect outcome == :refused(:way_blocked)
        } else {
          expect outcome == :jumped(marker)
        }
      }
    }

    outcomes.push(outcome)
  }

  outcomes
}

fn is_crossed(x: F64, way: [Vec3]) -> Bool {
  way.any(point => point.x < x) and way.any(point => point.x > x)
}

test "on a hillside, each jump is safe and each refusal has a cause" (seed: Int) {
  _ = wander(seed, 10)
}

test "the tries on a hillside end in every way that they can" {
  outcomes = [1, 2, 3, 4, 5, 6, 7, 8].flat_map(seed => wander(seed, 50))
  expect outcomes.count(outcome => outcome is :jumped(_)) >= 80
  for reason in teleport.Refusal.all {
    if reason is not :not_tracked | :too_narrow { expect outcomes.has(:refused(reason)) }
  }
}

// With help

fn Scene.is_pierced(self, way: [Vec3]) -> Bool {
  any at in 1..way.size { @panels.any(panel => pierces(way[at - 1], way[at], panel)) }
}

// Returns the arc as far as the point that's this far before its end as seen from above, and then
// the deck under that point.
fn Scene.fall_from(self, arc: [Vec3], distance: F64) -> List<Vec3> {
  along = arc.map(point => (point - arc[0]).xz().length())
  wanted = max(along[arc.size - 1] - distance, 0.0)
  at = along.find_where(each => each > wanted) else panic("the arc isn't upright")
  top = arc[at - 1].mix(arc[at], (wanted - along[at - 1]) / (along[at] - along[at - 1]))
  arc[..at] + [top, @on_deck(top)]
}

// `way` runs from the head to where the arc came down or fell.
fn Scene.expect_safe_help(self, way: [Vec3], marker: Marker) {
  (from, feet) = (way[way.size - 1], marker.position)
  expect (feet - @on_deck(feet)).length() <= 1e-9 and not @is_too_steep()
  expect not @has_panel_in_body(feet, 0.0) and to_edge(feet) >= 0.99 * @settings.ledge_margin

  // The deck wins over a panel that's within a millimeter above it.
  expect not @is_pierced(way[..way.size - 1] + [@on_deck(from, 0.001)])

  is_nudged = to_edge(from) < @settings.ledge_margin
  reach = max(@settings.help_reach, if is_nudged { 2.0 * @settings.ledge_margin } else { 0.0 })
  expect (feet - from).xz().length() <= reach + 1e-6

  // No panel is over the walk, at any centimeter from the step height to the headroom.
  var height = @settings.step_height + 0.002
  while height < max(@settings.headroom, @eye_height + 0.15) {
    expect not @is_pierced([@on_deck(from, height), @on_deck(feet, height)])
    height += 0.01
  }
}

// Returns the refusals that were helped.
fn wander_with_help(seed: Int, tries: Int) -> List<teleport.Refusal> {
  var rng = random.new(seed), helped = List<teleport.Refusal>()
  var scene = random_scene(edit rng)
  unhelped = copy scene.settings
  scene.settings.help_reach = between(edit rng, 0.0, 2.0)
  scene.settings.help_fall = between(edit rng, 0.0, 3.0)

  room = scene.room()
  head = pose(up * scene.eye_height)
  for _ in 0..tries {
    origin = Origin {
      position: scene.on_deck(scattered(edit rng, 3.5)),
      yaw: between(edit rng, -3.2, 3.2),
    }

    hand = Pose {
      at: head.at + vec3(0.2, -0.4, -0.3),
      turn: turn(0.0, between(edit rng, -1.2, 0.5)),
    }

    plain = try_in(room, unhelped, origin: origin, head: head, hand: hand).aimed
    Try { aimed, outcome, .. } =
      try_in(room, scene.settings, origin: origin, head: head, hand: hand)
    expect aimed.arc == plain.arc
    if aimed.target == plain.target { continue }

    (some(:refused(reason)), some(:marker(marker))) =
      (plain.target, aimed.target) else panic("help only turns a refusal into a marker")
    expect outcome == :jumped(marker) and reason is :too_tight | :not_walkable | :too_steep

    var way = copy aimed.arc
    if reason is not :too_tight {
      way = scene.fall_from(aimed.arc, unhelped.body_radius + 0.001)
      expect way[way.size - 2].y - way[way.size - 1].y <= scene.settings.help_fall
    }

    scene.expect_safe_help([origin.position + head.at] + way, marker)
    helped.push(reason)
  }

  helped
}

test "on a hillside, help changes no marker, and each one that it adds is safe" (seed: Int) {
  _ = wander_with_help(seed, 10)
}

test "both kinds of help are given on a hillside" {
  helped = [1, 2, 3, 4, 5, 6, 7, 8].flat_map(seed => wander_with_help(seed, 100))
  expect helped.count(reason => reason == :too_tight) >= 10
  expect helped.count(reason => reason == :not_walkable) >= 10
}
