// Picks what the spotlight and the card are about.
import browser
import ../draw/spotlight { Focus }
import ../world/places { spot_near }
import ../world/targets { station_at }
import ./press
import ./state
import ./viewport

// What's pointed at outside the canvas: a slot in the round's strip, or the figure for strain.
pub type Choice = slot(Size) | bottleneck

var chosen: Choice? = none

pub live current = find_focus()

fn find_focus() -> Focus? {
  plan = state.world.survey.plan
  if @chosen is some(:slot(slot)) and slot < plan.slots.size { return :slot(slot) }
  if @chosen is some(:bottleneck) and plan.bottleneck is some(worst) {
    return :station(worst.sensor)
  }

  point = try press.pointed_at()
  pointed = state.hand.held_station() else station_at(plan.land, point, viewport.camera.reach())
  if pointed is some(station) { return :station(station) }
  if state.hand.tool is :sensors | :base { :spot(spot_near(point)) } else { none }
}

// Has an element stand for a choice, while it's pointed at, focused or the last to be tapped. Call
// this as it appears.
pub fn offer(element: HTMLElement, choice: Choice) {
  // An element that has left the page was never told that the pointer or the focus had left it.
  forget(choice)

  element.on_pointerenter(_ => @chosen = choice)
  element.on_pointerleave(event => if event.pointer_type != "touch" { forget(choice) })
  element.on_focus(_ => @chosen = choice)
  element.on_blur(_ => forget(choice))
}

fn forget(choice: Choice) {
  if @chosen == choice { @chosen = none }
}

pub fn forget_any_choice() { @chosen = none }
