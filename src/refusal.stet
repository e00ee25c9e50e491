// Why a landing is refused. The message is short enough to show beside the end of the arc.
pub table Refusal  | message: Str {
  no_ground        | "no ground in reach"
  not_walkable     | "can't stand on that"
  too_steep        | "too steep"
  no_headroom      | "not enough headroom"
  too_tight        | "too close to an obstacle"
  too_narrow       | "too narrow to stand on"
  reaching_through | "something is between your head and hand"
  not_tracked      | "tracking lost"
  way_blocked      | "the way there is blocked"
}
