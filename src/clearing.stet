// Finds the nearest place to stand that can be walked to in a straight line.
//
// It walks out along a fan of lines, and adds lines between them wherever a nearer place could be.

import math { tau }
import ./footing { footing_refusal }
import ./geometry { Vec3, toward }
import ./ledges { Nudged, is_near_ledge }
import ./room { Ground, Room }
import ./settings { Settings }
import ./snags { Snags }
import ./walking { Footstep, first_footstep, longest_stride, walk_straight }

// With the stride, this leaves no room for a circle 5 cm across between the points that are tried.
const widest_gap = 0.04

// Beside the nearest place, the lines get this close, so that the marker glides.
const narrowest_gap = 0.002

// A place somewhere else is only looked for if it could be this much nearer.
const tie = 0.01

// Around a thin post, a place that's 3 mm from the nearest one may be only this much farther away.
const precision = 1e-6

// How many new snags one stride may run into, before the line goes on to the next.
const most_tries = 8

const nowhere = F64.infinity()

// Returns the nearest place within the help reach that passes every check, and the walk to it.
pub fn step_clear(room: Room, from: Vec3, headroom: F64, settings: Settings) -> Nudged? {
  if settings.help_reach == 0.0 { return none }
  var search = Search {
    room,
    from,
    start: try first_footstep(room, from, settings),
    headroom,
    settings,
    snags: Snags.new(),
    distance: settings.help_reach,
    heading: none,
  }

  search.fan_out()

  // The search takes short cuts, so its answer gets the same checks as any other.
  place = from + toward(try search.heading) * search.distance
  walk = try walk_straight(room, from, place, headroom, settings)
  is_good = (walk.ground.point - from).xz().length() <= settings.help_reach
    and footing_refusal(room, walk.ground.point, headroom, settings) is none
    and not is_near_ledge(room, walk.ground, settings)
  if is_good { walk } else { none }
}

type Search {
  room: read Room,
  from: Vec3,
  start: Footstep,
  headroom: F64,
  settings: Settings,
  snags: Snags,
  // These lead to the nearest place so far. Until there's one, the distance is the help reach.
  distance: F64,
  heading: F64?,
}

// There's no place to stand along this heading that's nearer than the distance.
data Line { heading: F64, distance: F64 }

fn Search.fan_out(edit self) {
  var fan = List.filled_by(3, at => @follow(tau * F64(at) / 3.0))
  loop {
    var finer = List<Line>()
    for at, line in fan {
      next = fan[(at + 1) % fan.size]
      angle = (next.heading - line.heading).floor_mod(tau)
      finer.push(line)
      if @needs_line_between(line, next, angle) { finer.push(@follow(line.heading + angle / 2.0)) }
    }

    if finer.size == fan.size { return }
    fan = finer
  }
}

fn Search.needs_line_between(self, a: Line, b: Line, angle: F64) -> Bool {
  gap = angle * @distance
  if gap <= narrowest_gap { return false }
  if gap > widest_gap or @heading == a.heading or @heading == b.heading { return true }

  // The corner of a free space may reach in between them, by about as far as they're apart.
  min(a.distance, b.distance) - gap < @distance - if @heading is none { 0.0 } else { tie }
}

// Walks out until there's a place to stand, or to a stride past the nearest one so far.
fn Search.follow(edit self, heading: F64) -> Line {
  direction = toward(heading)
  var here = @start, walked = 0.0
  while walked <= @distance {
    // Stopping just as far out as the nearest place finds the thin end of the space that it's in.
    next = if walked < @distance {
      min(walked + longest_stride, @distance)
    } else {
      walked + longest_stride
    }

    ahead = here.stride_to(@room, @from + direction * next, @headroom, @settings) else break
    if @place_in_stride(heading, here, (walked, next), ahead.ground) is some(distance) {
      return Line { heading, distance }
    }

    (here, walked) = (ahead, next)
  }

  Line { heading, distance: nowhere }
}

// Returns how far out the first place is, if the stride ends on one. A place is only checked
// against the room if it would be the nearest so far.
fn Search.place_in_stride(
  edit self,
  heading: F64,
  here: Footstep,
  stride: (F64, F64),
  end: Ground,
) -> F64? {
  direction = toward(heading)
  var low = stride.0
  for _ in 0..most_tries {
    if @rules_out(end, stride.1) { return none }

    var high = stride.1
    while high - low > if low < @distance { precision } else { narrowest_gap } {
      middle = (low + high) / 2.0
      ground = here.ground_at(@room, @from + direction * middle, @settings)
      if ground is some(found) and not @rules_out(found, middle) {
        high = middle
      } else {
        low = middle
      }
    }

    if high >= @distance { return high }
    walk = try walk_straight(@room, @from, @from + direction * high, @headroom, @settings)
    if @snags.check_body(@room, walk.ground, @headroom, @settings)
        and @snags.check_ledges(@room, walk.ground, @settings) {
      (@distance, @heading) = (high, heading)
      return high
    }

    low = high
  }

  none
}

fn Search.rules_out(self, ground: Ground, distance: F64) -> Bool {
  @snags.rule_out(@room, ground, @headroom, @settings)
    or (distance <= @distance and @snags.has_ledge_near(@room, ground, @settings))
}
