// What an app can tune. The defaults suit an adult in a room at life size.

// The ranges below bound the work that one frame can take.
pub type Distance = F64 where 0.01 <= it <= 1000.0

pub data Settings {
  // How far the arc carries before it's back at the hand's height, when it's aimed 45 degrees up.
  range: Distance = 10.0,
  // How far below the hand the arc gives up.
  max_drop: Distance = 6.0,
}
