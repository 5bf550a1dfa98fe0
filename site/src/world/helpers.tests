// Helpers for tests that use a tool without opening the page.
import shading { Vec2 }
import ../rules/survey { Survey }
import ./hand { Hand, Tool }
import ./leg { Leg }

// The reach is in meters, and a frame is in seconds.
pub const usual_reach: F32 = 30
const usual_frame: F32 = 0.1

// Presses at the path's first point, and takes this many frames from each to the next.
pub fn stroke(
  edit survey: Survey,
  tool: Tool,
  path: [Vec2],
  frames: Int = 10,
  frame: F32 = usual_frame,
  reach: F32 = usual_reach,
) {
  var hand = Hand()
  hand.tool = tool
  hand.press(edit survey, path[0], reach)
  for corner in 1..path.size {
    (from, to) = (path[corner - 1], path[corner])
    for k in 1..=frames {
      leg = Leg {
        from: from.mix(to, F32(k - 1) / F32(frames)),
        to: from.mix(to, F32(k) / F32(frames)),
      }

      glide(edit hand, edit survey, leg, frame, reach)
    }
  }
}

// One move of a press that has strayed, and the frame after it.
pub fn glide(
  edit hand: Hand,
  edit survey: Survey,
  leg: Leg,
  frame: F32 = usual_frame,
  reach: F32 = usual_reach,
) {
  hand.end_tap()
  hand.sweep(edit survey, leg, reach)
  hand.follow(edit survey, leg.to, frame)
}
