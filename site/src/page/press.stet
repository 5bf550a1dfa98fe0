// One press of a mouse or a finger. It's measured in the page's pixels, since a hand slips by the
// same amount however far the view is zoomed.

// A press is only a tap until it's further than this from where it began. A pen slips as a finger
// does.
const finger_slack = 8.0
const mouse_slack = 3.0

pub type Pixel = (F64, F64)

// `moves` has those that haven't been taken yet, each from one pixel to the next.
pub type Press {
  pub readonly id: Int,
  pub readonly start: Pixel,
  latest: Pixel,
  slack: F64,
  has_strayed: Bool = false,
  moves: List<(Pixel, Pixel)> = [],
}

pub fn Press.new(event: PointerEvent) -> Press {
  slack = if event.touch or event.pen { finger_slack } else { mouse_slack }
  Press { id: event.id, start: (event.x, event.y), latest: (event.x, event.y), slack }
}

pub fn Press.move_to(edit self, pixel: Pixel) {
  @moves.push((@latest, pixel))
  @latest = pixel
  if (pixel.0 - @start.0).hypot(pixel.1 - @start.1) > @slack { @has_strayed = true }
}

// There are none to take while it's still a tap.
pub fn Press.take_moves(edit self) -> List<(Pixel, Pixel)> {
  if @has_strayed { replace(edit @moves, []) } else { [] }
}
