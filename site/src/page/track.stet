// Where one press of the mouse or a finger has been. It's measured in the page's pixels, since a
// hand slips by the same amount however far the view is zoomed.
import browser

// A press is only a tap until it's further than this from where it began. A pen slips as a finger
// does.
const finger_slack = 8.0
const mouse_slack = 3.0

pub type Pixel = (F64, F64)

// `moves` has those that haven't been taken yet, each from one pixel to the next.
pub type Track {
  pub readonly id: Int,
  pub readonly start: Pixel,
  latest: Pixel,
  slack: F64,
  has_strayed: Bool = false,
  moves: List<(Pixel, Pixel)> = [],
}

pub fn Track.new(event: PointerEvent) -> Track {
  slack = if event.touch or event.pen { finger_slack } else { mouse_slack }
  Track { id: event.id, start: (event.x, event.y), latest: (event.x, event.y), slack }
}

// A browser joins a frame's moves into one event, and keeps the path that they took inside it.
pub fn Track.follow(edit self, event: PointerEvent) {
  joined =
    browser.event_of(event.handle)?.as<browser.PointerEvent>()?.get_coalesced_events() else []
  for move in joined { @move_to((move.client_x, move.client_y)) }
  @move_to((event.x, event.y))
}

fn Track.move_to(edit self, pixel: Pixel) {
  @moves.push((@latest, pixel))
  @latest = pixel
  if (pixel.0 - @start.0).hypot(pixel.1 - @start.1) > @slack { @has_strayed = true }
}

// There are none to take while it's still a tap.
pub fn Track.take_moves(edit self) -> List<(Pixel, Pixel)> {
  if @has_strayed { replace(edit @moves, []) } else { [] }
}
