// The virtual room, indexed so that a search looks only at the shapes that are near it.

import extra/space/bvh
import extra/space/shapes { Ray }
import ./column { Column }
import ./geometry { Vec3, is_within, max_coordinate, up }
import ./sheet { Sheet }
import ./solids { Bounds, Obstacle, Triangle }

// Surfaces that are this near each other count as touching. That lets a walkable surface lie on top
// of an obstacle, even if the two were rounded differently.
pub const skin = 0.001

// This is more than rounding can move any point in a room.
const rounding = 1e-8

pub type Room {
  surfaces: List<Surface>,
  surface_tree: bvh.Tree,
  obstacles: List<Obstacle>,
  obstacle_tree: bvh.Tree,
  spots: List<Spot>,
}

// A preferred landing. An arc that ends within `radius` of it lands on the ground at `position`,
// which has to be within a step of that height. If it has a facing, that's the heading on arrival.
pub data Spot { position: Vec3, radius: F64 = 0.75, facing: F64? = none }

fn Spot.is_in_range(self) -> Bool {
  is_within(@position, max_coordinate)
    and 0.0 <= @radius <= max_coordinate
    and (@facing else 0.0).is_finite()
}

data Surface { triangle: Triangle, normal: Vec3 }

// Says which item has a number that's out of range, by its position in its list.
pub type BadRoom = walkable(Int) | obstacle(Int) | spot(Int)

BadRoom is Shown {
  fn text(self) -> Text {
    match self {
      :walkable(at) => "walkable triangle {at} has a number that's out of range"
      :obstacle(at) => "obstacle {at} has a number that's out of range"
      :spot(at) => "spot {at} has a number that's out of range"
    }
  }
}

// A point on a walkable surface. The normal is on the side that it was reached from.
pub data Ground { point: Vec3, normal: Vec3 }

pub type Hit = ground(Ground) | obstacle(Vec3)

pub fn Hit.point(self) -> Vec3 {
  match self {
    :ground(ground) => ground.point
    :obstacle(point) => point
  }
}

// Builds a room. Every number has to be finite, every coordinate within 1,000 km of 0, and every
// size from 0 to 1,000 km.
pub fn Room.new(walkable: [Triangle], obstacles: [Obstacle] = [], spots: [Spot] = []) -> Room
    fails BadRoom {
  if walkable.find_where(each => not each.is_in_range()) is some(at) { fail :walkable(at) }
  if obstacles.find_where(each => not each.is_in_range()) is some(at) { fail :obstacle(at) }
  if spots.find_where(each => not each.is_in_range()) is some(at) { fail :spot(at) }

  // Exported meshes often have a few triangles with no area, which nobody can stand on.
  surfaces =
    walkable.filter_map(each => Surface { triangle: each.sealed(), normal: try each.normal() })
  solids = obstacles.map(each => each.sealed())
  Room {
    surface_tree: bvh.new(surfaces.map(surface => surface.triangle.bounds())),
    surfaces,
    obstacle_tree: bvh.new(solids.map(solid => solid.bounds())),
    obstacles: solids,
    spots,
  }
}

// Returns the first thing on the straight line between two points.
internal fn Room.first_hit(self, from: Vec3, to: Vec3) -> Hit? {
  ray = try Ray.new(from, try (to - from).normalize())
  length = (to - from).length()
  obstacle = @obstacle_tree.cast_ray(ray, length, at => @obstacles[at].distance_along(ray))
  reach = if obstacle is some(hit) { hit.t + skin } else { length }
  if @first_ground(ray, reach) is some(ground) { return :ground(ground) }

  // A slanting line goes much farther than the skin between an obstacle and the floor just below.
  point = ray.at(try obstacle?.t)
  ground = @ground_near(point, skin) else return :obstacle(point)
  :ground(Ground { ..ground, normal: facing_ray(ground.normal, ray) })
}

internal fn Room.is_blocked(self, from: Vec3, to: Vec3) -> Bool { @first_hit(from, to) is not none }

// Returns the highest walkable point that's at most `reach` above or below this one. It ignores
// obstacles.
internal fn Room.ground_near(self, point: Vec3, reach: F64) -> Ground? {
  ray = try Ray.new(point + up * reach, -up)

  // Most of a frame's time goes here, and a thin box is searched for faster than a ray is cast.
  var nearby = List<Int>()
  line = Bounds { low: point - up * reach, high: point + up * reach }
  @surface_tree.query_box(line.expand(rounding), edit nearby)

  // As in a cast, the first in the list wins a tie.
  var first = (2.0 * reach, @surfaces.size)
  for at in nearby {
    distance = @surfaces[at].triangle.distance_along(ray) else continue
    if (distance, at) < first { first = (distance, at) }
  }

  surface = try @surfaces.get(first.1)
  Ground { point: ray.at(first.0), normal: facing_ray(surface.normal, ray) }
}

// Whether anything, walkable or not, is inside the column.
internal fn Room.meets(self, column: Column) -> Bool {
  var nearby = List<Int>()
  @obstacle_tree.query_box(column.bounds(), edit nearby)
  if nearby.any(at => column.meets_obstacle(@obstacles[at])) { return true }
  @surface_tree.query_box(column.bounds(), edit nearby)
  nearby.any(at => column.meets_triangle(@surfaces[at].triangle))
}

// Returns one of the shapes that are in the column, walkable or not.
internal fn Room.shape_in(self, column: Column) -> Obstacle? {
  var nearby = List<Int>()
  @obstacle_tree.query_box(column.bounds(), edit nearby)
  if column.deepest(nearby, at => @obstacles[at]) is some(obstacle) { return obstacle }
  @surface_tree.query_box(column.bounds(), edit nearby)
  column.deepest(nearby, at => :triangle(@surfaces[at].triangle))
}

// Whether anything, walkable or not, crosses the sheet.
internal fn Room.crosses(self, sheet: Sheet) -> Bool {
  var nearby = List<Int>()
  @obstacle_tree.query_box(sheet.bounds(), edit nearby)
  if nearby.any(at => sheet.meets_obstacle(@obstacles[at])) { return true }
  @surface_tree.query_box(sheet.bounds(), edit nearby)
  nearby.any(at => sheet.meets_triangle(@surfaces[at].triangle))
}

// Returns each spot whose radius takes in the point, with its position in the list, nearest first.
internal fn Room.spots_reaching(self, point: Vec3) -> List<(Int, Spot)> {
  claim every entry in result { identical(@spot_at(entry.0), some(entry.1)) }

  var found = List<(Int, Spot)>()
  for index, spot in @spots {
    if (spot.position - point).length() <= spot.radius { found.push((index, spot)) }
  }

  found.sort_by(((_, spot)) => (spot.position - point).length())
  found
}

// Whether there's a spot at most `reach` above or below this point.
internal fn Room.has_spot_near(self, point: Vec3, reach: F64) -> Bool {
  @spots.any(spot => {
    offset = spot.position - point
    offset.x.abs() <= skin and offset.z.abs() <= skin and offset.y.abs() <= reach
  })
}

internal spec fn Room.spot_at(self, index: Int) -> Spot? { @spots.get(index) }

fn Room.first_ground(self, ray: Ray, reach: F64) -> Ground? {
  hit = try @surface_tree.cast_ray(ray, reach, at => @surfaces[at].triangle.distance_along(ray))
  Ground { point: ray.at(hit.t), normal: facing_ray(@surfaces[hit.item].normal, ray) }
}

fn facing_ray(normal: Vec3, ray: Ray) -> Vec3 {
  if normal.dot(ray.direction) > 0.0 { -normal } else { normal }
}
