import ./geometry { up }
import ./landing { Landing }
import ./marker { Marker }

const landing_at_hand = Landing {
  marker: Marker { position: up, normal: up, facing: none, spot: none },
  route: [up],
  arc_end: 0,
}

const any_jump = Jump { landing: landing_at_hand, eyes: up, ground: none, aimed_ground: none }

fn begun() -> Fade {
  var fade = Fade.new()
  fade.begin(any_jump)
  fade
}

// Returns each frame's level, with a star on the frame of a move.
fn Fade.film(edit self, frames: Int, elapsed: Span, settings: Settings = Settings {}) -> Text {
  var levels = List<Text>()
  for _ in 0..frames {
    star = if @advance(elapsed, settings) is none { "" } else { "*" }
    levels.push("{@level.round_to(2)}{star}")
  }

  levels.join(" ")
}

test "it fades out, moves in the dark, and fades in" {
  var fade = begun()
  expect fade.film(9, 50ms) == "0.5 1 1* 1 0.67 0.33 0 0 0"
}

test "a long frame or a fade of no length doesn't skip the dark" {
  var slow = begun(), instant = begun()
  expect slow.film(5, 1h) == "1 1* 1 0 0"
  expect instant.film(5, each(0s, 10ms), Settings { fade_out: 0s, fade_in: 0s }) == "1 1* 1 0 0"
}

test "a canceled jump fades back in from where it was" {
  var fade = begun()
  expect fade.film(2, 30ms) == "0.3 0.6"
  fade.cancel()
  expect fade.film(4, 30ms) == "0.4 0.2 0 0"
}

test "a second jump fades out from where the first had got to" {
  var fade = begun()
  expect fade.film(6, 50ms) == "0.5 1 1* 1 0.67 0.33"
  fade.begin(any_jump)
  expect fade.film(3, 50ms) == "0.83 1 1*"
}
