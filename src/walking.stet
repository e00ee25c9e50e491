// Whether a person could walk along a straight line. It has to follow walkable ground by at most a
// step at once, with nothing over it between the step height and the headroom.
//
// Stepping clear goes by this walk, and so does the search in a corner. It takes strides of 3 cm
// and checks all the space over each, so it's stricter and slower than the walk in pacing.stet,
// which only looks for drops. If it's stopped, it doesn't say where or why.

import vectors { vec3 }
import ./brink { is_over_brink }
import ./footing { is_gentle, knee_height }
import ./geometry { Vec3, up }
import ./room { Ground, Room, skin }
import ./route { Walked }
import ./settings { Settings }
import ./sheet { Sheet }

// A gap that's narrower than this may be stepped over.
const longest_stride = 0.03

// Uneven ground is followed this closely, where that decides whether the way is open.
const shortest_stride = skin / 4.0

// `level` is the height of the last gentle ground, so that a steep face counts as one step.
pub data Footstep { ground: Ground, level: F64 }

// Starts on the highest ground that's within a step of the point.
pub fn first_footstep(room: Room, point: Vec3, settings: Settings) -> Footstep? {
  ground = try room.ground_near(point, knee_height(settings))
  Footstep { ground, level: ground.point.y }
}

// Walks to the ground that's straight above or below `to`. The trail runs halfway between the step
// height and the headroom, where ground that moves by a step won't touch it.
pub fn walk_straight(
  room: Room,
  from: Vec3,
  to: Vec3,
  headroom: F64,
  settings: Settings,
  stride: F64 = longest_stride,
) -> Walked? {
  strides = ((to - from).xz().length() / stride).ceil().to_int()
    else panic("a walk is a few meters at most")
  lift = up * ((settings.step_height + headroom) / 2.0)

  var here = try first_footstep(room, from, settings)
  var trail: List<Vec3> = [here.ground.point + lift]
  for left in reverse 0..strides {
    here =
      try here.stride_to(room, to + (from - to) * (F64(left) / F64(strides)), headroom, settings)
    trail.push(here.ground.point + lift)
  }

  Walked { ground: here.ground, trail }
}

pub fn can_walk(room: Room, from: Vec3, to: Vec3, headroom: F64, settings: Settings) -> Bool {
  walk_straight(room, from, to, headroom, settings) is not none
}

// Takes one stride, to the ground that's straight above or below `ahead`.
pub fn Footstep.stride_to(
  self,
  room: Room,
  ahead: Vec3,
  headroom: F64,
  settings: Settings,
) -> Footstep? {
  here = vec3(@ground.point.x, @level, @ground.point.z)
  run = vec3(ahead.x - here.x, 0.0, ahead.z - here.z)
  direction = run.normalize() else return self
  next = try @ground_at(room, ahead, settings)
  if is_over_brink(room, here, next, direction, run.length(), settings) { return none }
  @cross_to(room, next, headroom, settings)
}

pub fn Footstep.ground_at(self, room: Room, ahead: Vec3, settings: Settings) -> Ground? {
  climb = (ahead - @ground.point).xz().length() * settings.max_slope_degrees.to_radians().tan()
  room.ground_near(vec3(ahead.x, @ground.point.y, ahead.z), settings.step_height + climb + skin)
}

// The ground on the way is taken to lie between the planes of the two ends. If that leaves it in
// doubt whether the way is open, each half is looked at by itself.
fn Footstep.cross_to(
  self,
  room: Room,
  next: Ground,
  headroom: F64,
  settings: Settings,
) -> Footstep? {
  (from, to) = (@ground.point, next.point)
  (rise, fall) = (height_over(@ground, to, settings), height_over(next, from, settings))
  unevenness = max(rise.abs(), fall.abs())
  knee = knee_height(settings)
  space = Sheet {
    from: from + up * (knee - max(fall, 0.0)),
    to: to + up * (knee - max(rise, 0.0)),
    height: headroom - knee + unevenness,
  }

  is_all_gentle = is_gentle(@ground, settings) and is_gentle(next, settings)
  is_within_step = unevenness <= knee and (is_all_gentle or (to.y - @level).abs() <= knee)
  if is_within_step and not room.crosses(space) {
    return Footstep { ground: next, level: if is_gentle(next, settings) { to.y } else { @level } }
  }

  if unevenness <= skin / 10.0 or (to - from).xz().length() <= shortest_stride { return none }
  middle = try @ground_at(room, from.mix(to, 0.5), settings)

  // allow(may-not-terminate): each call halves the distance, down to the shortest stride.
  halfway = try @cross_to(room, middle, headroom, settings)
  halfway.cross_to(room, next, headroom, settings)
}

// Returns how far a point is straight above the ground's plane. A steep face counts as level, since
// nobody follows its slope.
pub fn height_over(ground: Ground, point: Vec3, settings: Settings) -> F64 {
  normal = if is_gentle(ground, settings) { ground.normal } else { up }
  (point - ground.point).dot(normal) / normal.y
}
