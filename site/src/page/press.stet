// One press of a mouse or a finger. It's measured in the page's pixels, since a hand slips by the
// same amount however far the view is zoomed.

// A press is only a tap until it's further than this from where it began. A pen slips as a finger
// does.
const finger_slack = 8.0
const mouse_slack = 3.0

pub type Press {
  pub readonly id: Int,
  pub readonly start: (F64, F64),
  pub readonly has_strayed: Bool = false,
  slack: F64,
}

pub fn Press.new(event: PointerEvent) -> Press {
  slack = if event.touch or event.pen { finger_slack } else { mouse_slack }
  Press { id: event.id, start: (event.x, event.y), slack }
}

pub fn Press.move_to(edit self, x: F64, y: F64) {
  if (x - @start.0).hypot(y - @start.1) > @slack { @has_strayed = true }
}
