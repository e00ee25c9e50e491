// Finds the nearest place to stand that can be walked to in a straight line.
//
// A fan of probes proposes the nearest place that nothing is known against. That place is checked
// against the room, and if something is in the way, the probes go on past it.

import math { tau }
import ./footing { footing_refusal }
import ./geometry { Vec3 }
import ./ledges { is_near_ledge }
import ./probe { Probe, Site, stride_length }
import ./room { Room, skin }
import ./route { Walked }
import ./settings { Settings }
import ./snags { Snags }
import ./walking { can_walk, first_footstep, walk_straight }

// With a probe's spacing, this leaves no room for a circle 5 cm across between the points tried.
const widest_gap = 0.04

// Beside the nearest place, the probes get this close, so that the marker glides.
const narrowest_gap = 0.002

// A place somewhere else is only looked for if it could be this much nearer.
const tie = 0.01

// Around a thin post, a place that's 3 mm from the nearest one may be only this much farther away.
const precision = 1e-6

// Returns the walk to the nearest place within the help reach that passes every check.
pub fn step_clear(room: Room, from: Vec3, headroom: F64, settings: Settings) -> Walked? {
  claim if result is some(walk) {
    settings.help_reach > 0.0
      and (walk.ground.point - from).xz().length() <= settings.help_reach
      and can_walk(room, from, walk.ground.point, headroom, settings)
      and footing_refusal(room, walk.ground.point, headroom, settings) is none
      and not is_near_ledge(room, walk.ground, settings)
  }

  if settings.help_reach == 0.0 { return none }
  start = try first_footstep(room, from, settings)
  site = Site { room, start, headroom, settings }
  var snags = Snags.new(), fan = Fan.new(site)
  _ = snags.check_body(room, start.ground, headroom, settings)

  loop {
    fan.advance(site, snags)
    nearest = try fan.nearest
    point = fan.probes[nearest].point(site)
    ground = walk_straight(room, from, point, headroom, settings, stride_length)?.ground else {
      fan.probes[nearest].give_up()
      continue
    }

    if snags.check_body(room, ground, headroom, settings) {
      // The other checks are slow, so they wait until the place has been found closely.
      if fan.close_in(site, snags) { continue }

      // A probe's long strides may have missed a gap.
      walk = walk_straight(room, from, ground.point, headroom, settings) else {
        fan.probes[nearest].give_up()
        continue
      }

      is_good = (walk.ground.point - ground.point).length() <= skin
        and (ground.point - from).xz().length() <= settings.help_reach
        and snags.check_ledges(room, ground, settings)
        and footing_refusal(room, ground.point, headroom, settings) is none
      if is_good { return Walked { ground, trail: walk.trail } }
    }

    fan.probes[nearest].pass_over(site, snags)
  }
}

// The probes are in order of their headings. `distance` is the nearest one's, or the help reach.
type Fan { probes: List<Probe>, nearest: Int?, distance: F64 }

fn Fan.new(site: Site) -> Fan {
  probes = List.filled_by(3, at => Probe.new(site, tau * F64(at) / 3.0))
  Fan { probes, nearest: none, distance: site.settings.help_reach }
}

// Takes each probe past the snags, and adds more until they cover the ground.
fn Fan.advance(edit self, site: Site, snags: Snags) {
  @distance = site.settings.help_reach
  for edit probe in @probes {
    probe.advance(site, snags, @distance)
    @distance = min(@distance, probe.distance())
  }

  while @add_probes(site, snags, false) {}
  if @nearest is none { _ = @close_in(site, snags) }
}

// Finds the nearest place closely, and returns whether that has moved it.
fn Fan.close_in(edit self, site: Site, snags: Snags) -> Bool {
  before = (@probes.size, @distance)
  while @add_probes(site, snags, true) {}
  (@probes.size, @distance) != before
}

// Chooses the nearest probe, and returns whether it then had to add any.
fn Fan.add_probes(edit self, site: Site, snags: Snags, is_closing_in: Bool) -> Bool {
  @nearest = none
  for at, edit probe in @probes {
    if is_closing_in and probe.low < @distance { probe.narrow(site, snags, precision) }
    if probe.distance() <= @distance { (@nearest, @distance) = (at, probe.distance()) }
  }

  var added = List<Probe>()
  for at, probe in @probes {
    next = (at + 1) % @probes.size
    angle = (if next == 0 { tau } else { @probes[next].heading }) - probe.heading
    gap = angle * @distance
    if gap > widest_gap or (is_closing_in and @may_hide_nearer(at, next, gap)) {
      var between =
        Probe.between(site, probe.heading + angle / 2.0, probe, @probes[next], widest_gap / angle)
      between.advance(site, snags, @distance)
      @distance = min(@distance, between.distance())
      added.push(between)
    }
  }

  if added.is_empty() { return false }
  @probes.append(added)
  @probes.sort_by(probe => probe.heading)
  true
}

// Whether a nearer place may lie between two neighbors that are this far apart.
fn Fan.may_hide_nearer(self, a: Int, b: Int, gap: F64) -> Bool {
  if gap <= narrowest_gap { return false }
  if @nearest == a or @nearest == b { return true }

  // The corner of a free space may reach in between them, by about as far as they're apart.
  corner = min(@probes[a].distance(), @probes[b].distance()) - gap
  corner < if @nearest is none { @distance } else { @distance - tie }
}
