import vectors { vec3 }
import ./helpers { floor, mesh, mesh_wall, ramp, room_of, solid, stairs, wide_floor }

const here: Vec3 = vec3(0.0, 0.0, 0.0)

fn refusal_in(room: Room, settings: Settings = Settings {}, eye_height: F64 = 1.6) -> Refusal? {
  footing_refusal(room, here, headroom_for(eye_height, settings), settings)
}

test "there has to be ground right at the feet" {
  expect refusal_in(Room.new(wide_floor())) is none
  expect refusal_in(Room.new(floor((-1.0, 1.0), (-1.0, 1.0), each(-0.1, -0.002, 0.002, 0.1))))
    == :no_ground
}

test "a slope is allowed up to the limit, whatever that is" {
  limit = each(0, 20, 35, 60, 80)
  settings = Settings { max_slope_degrees: F64(limit) }
  expect refusal_in(Room.new(ramp(limit)), settings) is none
  expect refusal_in(Room.new(ramp(limit + 1)), settings) == :too_steep
}

fn under_ceiling(height: F64) -> Room {
  Room.new(wide_floor(), [solid((-5.0, 5.0), (height, 3.0), (-5.0, 5.0))])
}

test "a low ceiling is refused, even for someone who crouches" {
  expect refusal_in(under_ceiling(1.89), eye_height: each(0.8, 1.6)) == :no_headroom
  expect refusal_in(under_ceiling(1.91)) is none
}

test "a tall person needs more headroom" {
  expect refusal_in(under_ceiling(2.0), eye_height: 1.9) == :no_headroom
  expect refusal_in(under_ceiling(2.1), eye_height: 1.9) is none
}

test "the floor above is a ceiling too" {
  expect refusal_in(Room.new(wide_floor() + floor((-1.0, 1.0), (-1.0, 1.0), 1.5))) == :no_headroom
  expect refusal_in(Room.new(wide_floor() + floor((0.1, 1.0), (-1.0, 1.0), 1.5))) == :too_tight
}

test "a wall, a beam or a wire has to be a body's radius away" {
  heights = each((0.0, 3.0), (1.8, 2.0), (1.0, 1.0))
  expect refusal_in(Room.new(wide_floor(), [solid((0.24, 0.24), heights, (-5.0, 5.0))]))
    == :too_tight
  expect refusal_in(Room.new(wide_floor(), [solid((0.26, 0.26), heights, (-5.0, 5.0))])) is none
}

test "a mesh wall, beam or curb counts as a block would" {
  (side, heights) = (each(-1.0, 1.0), each((0.0, 3.0), (1.8, 2.0), (0.0, 0.26)))
  expect refusal_in(Room.new(wide_floor(), mesh_wall(side * 0.24, heights))) == :too_tight
  expect refusal_in(Room.new(wide_floor(), mesh_wall(side * 0.26, heights))) is none
  expect refusal_in(Room.new(wide_floor(), mesh_wall(side * 0.1, (0.0, 0.24)))) is none
}

test "a mesh can be a ceiling" {
  for (y, expected) in [(1.89, some(Refusal.no_headroom)), (1.91, none)] {
    expect refusal_in(Room.new(wide_floor(), mesh(floor((-5.0, 5.0), (-5.0, 5.0), y)))) == expected
  }
}

test "a curb may be beside the feet, but the feet can't be inside it" {
  expect refusal_in(Room.new(wide_floor(), [solid((0.1, 1.0), (0.0, 0.2), (-1.0, 1.0))])) is none
  (top, reason) =
    each((0.003, Refusal.too_tight), (0.25, Refusal.too_tight), (0.252, Refusal.no_headroom))
  expect refusal_in(Room.new(wide_floor(), [solid((-1.0, 1.0), (0.0, top), (-1.0, 1.0))])) == reason
}

test "every part of a stair can be stood on" {
  feet = vec3(0.0, 0.72, -0.84 - F64(each(1..28)) / 100.0)
  expect footing_refusal(room_of([], stairs()), feet, 1.9, Settings {}) is none
}

test "a body so wide that its own slope rises past its head doesn't fit" {
  expect refusal_in(Room.new(ramp(80)), Settings { max_slope_degrees: 80.0, body_radius: 0.4 })
    == :too_tight
}
