// A line that leads out from where the arc came down, in search of its first place to stand.

import ./geometry { Vec3, toward, up }
import ./room { Ground, Room, skin }
import ./settings { Settings }
import ./snags { Snags }
import ./walking { Footstep, first_footstep, height_over }

// How far apart the points are that a probe tries. It looks at the ground under every other one.
const spacing = 0.03
pub const stride_length = 2.0 * spacing

// A probe goes this far past the nearest place, to show whether there's a corner beside it.
const lookahead = 0.025

// A place that can't be the nearest is only found this closely.
const rough = 0.004

// Ground that's this near the plane that the probes start on counts as smooth.
const smooth_within = 0.02

// What all the probes of one search share.
pub data Site { room: read Room, start: Footstep, headroom: F64, settings: Settings }

pub type Probe {
  pub readonly heading: F64,
  direction: Vec3,
  // There's no place nearer than `low`, and `high` is the point to try. Both are within the stride.
  pub readonly low: F64,
  high: F64,
  // How many snags were known when that point was tried, if none of them ruled it out.
  cleared: Int?,
  stride: Stride,
  // How far out the way is known to be open, on smooth ground.
  smooth: F64,
}

// The ground may be this uneven between its two ends, which are `near` and `far` along the line.
data Stride { from: Footstep, to: Footstep, near: F64, far: F64, unevenness: F64 }

fn Stride.between(from: Footstep, to: Footstep, near: F64, far: F64, settings: Settings) -> Stride {
  unevenness = max(
    height_over(from.ground, to.ground.point, settings).abs(),
    height_over(to.ground, from.ground.point, settings).abs(),
  )

  Stride { from, to, near, far, unevenness }
}

pub fn Probe.new(site: Site, heading: F64) -> Probe {
  Probe {
    heading,
    direction: toward(heading),
    low: 0.0,
    high: 0.0,
    cleared: none,
    stride: Stride { from: site.start, to: site.start, near: 0.0, far: 0.0, unevenness: 0.0 },
    smooth: 0.0,
  }
}

// Returns a probe that leans on its two neighbors, which are close enough to it out to `limit`. It
// skips the points that they've ruled out, and takes one long stride over the smooth ground that
// they've walked. If anything is on that part, it's found when the walk is checked.
pub fn Probe.between(site: Site, heading: F64, a: Probe, b: Probe, limit: F64) -> Probe {
  Site { room, start, settings, .. } = site
  var probe = Probe.new(site, heading)
  far = min(2.0 * limit, min(a.smooth, b.smooth))
  ahead = probe.point_at(site, far)
  guess = ahead - up * height_over(start.ground, ahead, settings)
  if far > 0.0 and first_footstep(room, guess, settings) is some(to) {
    (probe.stride, probe.smooth) = (Stride.between(start, to, 0.0, far, settings), far)
    probe.low = (min(a.low, b.low) - stride_length).clamp(0.0, min(limit, far))
    probe.high = probe.low
  }

  probe
}

// How far out its place is, or infinity if it hasn't found one.
pub fn Probe.distance(self) -> F64 {
  if @cleared is not none { @high } else { F64.infinity() }
}

// It's a little way in, so that rounding can't tip a place off the edge of a step.
pub fn Probe.point(self, site: Site) -> Vec3 { @point_at(site, @high + skin / 10.0) }

fn Probe.point_at(self, site: Site, distance: F64) -> Vec3 {
  site.start.ground.point + @direction * distance
}

// Goes on to the first place that no snag rules out, or to just past `nearest`.
pub fn Probe.advance(edit self, site: Site, snags: Snags, nearest: F64) {
  if @cleared == snags.count() { return }
  @cleared = none
  while @low < nearest + lookahead {
    if @high > @low and @may_stand_at(site, snags, @high) {
      @cleared = snags.count()
      @narrow(site, snags, rough)
      return
    }

    @low = @high
    if @low >= @stride.far and not @take_stride(site) { return @give_up() }

    // Trying just as far out as the nearest place finds the thin end of the space that it's in.
    @high = min(@low + spacing, @stride.far)
    if @low < nearest < @high { @high = nearest }
  }
}

// Closes in on where the places begin.
pub fn Probe.narrow(edit self, site: Site, snags: Snags, precision: F64) {
  while @cleared is not none and @high - @low > precision {
    middle = (@low + @high) / 2.0
    if @may_stand_at(site, snags, middle) { @high = middle } else { @low = middle }
  }
}

// Its place has turned out to be no good. If no snag says why, this skips a little way on.
pub fn Probe.pass_over(edit self, site: Site, snags: Snags) {
  @stride.unevenness = F64.infinity()
  if @may_stand_at(site, snags, @high) { @high = min(@high + rough, @stride.far) }
  (@low, @cleared) = (@high, none)
}

pub fn Probe.give_up(edit self) { (@low, @cleared) = (F64.infinity(), none) }

fn Probe.may_stand_at(self, site: Site, snags: Snags, distance: F64) -> Bool {
  ground = @ground_at(site, distance) else return false
  not snags.rule_out(site.room, ground, site.headroom, site.settings)
}

// This only looks at the room if the ground is too uneven for how closely the place is known.
fn Probe.ground_at(self, site: Site, distance: F64) -> Ground? {
  Stride { from, to, near, far, unevenness } = @stride
  if distance < far and unevenness > (@high - @low) / 10.0 {
    return from.ground_at(site.room, @point_at(site, distance), site.settings)
  }

  Ground {
    ..to.ground,
    point: to.ground.point.mix(from.ground.point, (far - distance) / (far - near)),
  }
}

fn Probe.take_stride(edit self, site: Site) -> Bool {
  Site { room, settings, .. } = site
  (from, near) = (@stride.to, @stride.far)

  // With a small body or margin, there may be a place right up against whatever ends the line.
  shortest = max(min(settings.body_radius, settings.ledge_margin), rough)

  // Most things that are in the way stand on the ground, and it's far quicker to look only there.
  lookout = min(settings.step_height + 0.01, site.headroom)
  var length = stride_length
  loop {
    if from.stride_to(room, @point_at(site, near + length), lookout, settings) is some(to) {
      @stride = Stride.between(from, to, near, near + length, settings)
      is_smooth = height_over(site.start.ground, to.ground.point, settings).abs() <= smooth_within
      if is_smooth and @smooth == near { @smooth = near + length }
      return true
    }

    if length <= shortest { return false }
    length /= 2.0
  }
}
