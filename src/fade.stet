// Fades the view out, says when to move, and fades it back in.
//
// The view is fully faded in the frame of the move and in the frames on both sides of it, however
// long those take. So the move is hidden even if a renderer shows the fade a frame early or late.

import ./jump { Jump }
import ./settings { Settings, Span }

// 0 is a clear view, and 1 is fully faded.
pub type Level = F64 where 0.0 <= it <= 1.0

type Phase = clearing | darkening(Jump) | just_moved

pub type Fade { pub readonly level: Level = 0.0, phase: Phase = :clearing }
  claim if @phase is :just_moved { @level == 1.0 }

pub fn Fade.new() -> Fade { Fade {} }

// Returns the jump that's on its way.
pub fn Fade.pending(self) -> Jump? {
  if @phase is :darkening(jump) { jump } else { none }
}

// Whether the view has to stay fully faded for the next frame.
pub fn Fade.has_just_moved(self) -> Bool { @phase is :just_moved }

// A jump can begin while the last one is still fading in.
pub fn Fade.can_begin(self) -> Bool { @phase is :clearing }

pub fn Fade.begin(edit self, take jump: Jump) {
  require @can_begin()

  @phase = :darkening(jump)
}

// Drops the jump that's on its way, if there is one.
pub fn Fade.cancel(edit self) {
  if @phase is :darkening(_) { @phase = :clearing }
}

// Goes on to the next frame, and returns a jump if this is the frame to make it.
pub fn Fade.advance(edit self, elapsed: Span, settings: Settings) -> Jump? {
  claim identical(result, if old @level == 1.0 { (old self).pending() } else { none })
  claim if result is not none { @level == 1.0 and @has_just_moved() }
  claim if (old self).has_just_moved() { @level == old @level }

  match @phase {
    :clearing => @level = max(@level - share(elapsed, settings.fade_in), 0.0)
    :darkening(jump) if @level == 1.0 => {
      due = copy jump
      @phase = :just_moved
      return due
    }
    :darkening(_) => @level = min(@level + share(elapsed, settings.fade_out), 1.0)
    :just_moved => @phase = :clearing
  }

  none
}

fn share(elapsed: Span, whole: Span) -> Level {
  if elapsed >= whole { 1.0 } else { F64(elapsed.micros()) / F64(whole.micros()) }
}
