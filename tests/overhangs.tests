// An arc slips in under something that's no higher than a step, such as a nosing, a mat or a low
// shelf. There may be a roof over it, or a fence on its edge. Each try is judged with none of the
// package's geometry.

import random
import teleport { Block, Frame, Origin, Pose, Readings, Room, Settings, Teleporter, Vec3 }
import vectors { vec2, vec3 }
import /src/helpers { between, floor, room_with, turn, up }

const ground = floor((-30.0, 30.0), (-30.0, 30.0))

// Returns the frames of an aim, a release and a move.
fn play(room: Room, pitch: F64, settings: Settings) -> List<Frame> {
  head = Pose { at: up * 1.6, turn: turn(0.0) }
  hand = Pose { at: up * 1.2, turn: turn(0.0, pitch) }
  var teleporter = Teleporter.new(settings)
  [0.0, 1.0, 1.0, 0.0, 0.0, 0.0].map(tilt => {
    teleporter.update(room, Origin {}, Readings { head, hand, stick: vec2(0.0, tilt) }, 100ms)
  })
}

// A line on the floor, across the way.
data Edge { middle: Vec3, yaw: F64 }

fn Edge.inward(self) -> Vec3 { turn(@yaw).rotate(vec3(0.0, 0.0, -1.0)) }
fn Edge.depth_of(self, point: Vec3) -> F64 { (point - @middle).dot(@inward()) }

// A block that reaches from the edge to this depth.
fn Edge.block(self, depth: F64, y: (F64, F64)) -> Block {
  Block {
    center: @middle + @inward() * (depth / 2.0) + up * ((y.0 + y.1) / 2.0),
    size: vec3(20.0, y.1 - y.0, depth),
    yaw: @yaw,
  }
}

type Extra = open_sky | roof | fence

// Returns what else there was, or none if the arc didn't get under the low thing.
fn aim_under(seed: Int) -> Extra? {
  var rng = random.new(seed)
  settings = Settings { step_height: between(edit rng, 0.05, 0.3) }
  pitch = between(edit rng, -0.8, 0.5)
  end = play(Room.new(ground), pitch, settings)[2].arc.last() else panic("there's an arc")
  top = between(edit rng, 0.003, settings.step_height)
  underside = if rng.chance(0.3) { top } else { top * between(edit rng, 0.5, 1.0) }
  edge = Edge {
    middle: end + vec3(0.0, 0.0, underside * between(edit rng, 0.01, 1.5)),
    yaw: between(edit rng, -1.0, 1.0),
  }

  low = edge.block(2.0, (underside, top))
  is_walkable = rng.chance(0.5)
  var solids: List<Block> = if is_walkable and underside == top { [] } else { [low] }
  extra = Extra.all[rng.below(3)]
  height = settings.step_height + 0.002 + between(edit rng, 0.0, 1.2).powi(2)
  match extra {
    :open_sky => {}
    :roof => solids.push(edge.block(2.0, (height, height + 0.01)))
    :fence => solids.push(edge.block(0.0, (top, top + height)))
  }

  walkable = ground + if is_walkable { low.top() } else { [] }
  frames = play(room_with(solids, walkable), pitch, settings)
  if frames[2].arc.last() is some(last) and (last - end).length() > 1e-9 { return none }

  match extra {
    :open_sky => {
      expect frames[2].target is some(:marker(_))
      some(:marker(marker)) = frames[2].target else return none
      expect frames[5].outcome == :jumped(marker)

      // The feet are on the low thing or before it, and no farther off than its edge.
      is_over_it = edge.depth_of(marker.position) >= 0.0
      expect marker.position.y.is_near(if is_over_it { top } else { 0.0 }, 1e-9)
      expect is_walkable or not is_over_it
      expect (marker.position - end).xz().length() <= edge.depth_of(end) + 0.02
    }
    :roof => expect frames[2].target == :refused(:no_headroom)
    :fence => expect match frames[2].target {
      some(:marker(marker)) => edge.depth_of(marker.position) < 0.0
      else => frames[2].target == :refused(:too_tight)
    }
  }

  extra
}

test "only what's higher than a step takes the headroom, and what's lower is stepped clear of" (
  seed: Int,
) {
  _ = aim_under(seed)
}

test "plenty of arcs get under the low thing, whatever else there is" {
  extras = List.filled_by(300, seed => aim_under(seed))
  expect Extra.all.all(extra => extras.count(each => each == extra) >= 30)
}
