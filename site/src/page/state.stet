// What the page keeps, and the frames that move it on.
import browser
import graphics
import ../draw/picture
import ../rules/plan { Sharing }
import ../world/scenes { Scene }
import ../world/world { World, slot_seconds }
import ./camera { Camera }

pub var world = World(Scene.empty.land(1))
var camera = Camera(1280.0, 800.0)
var scene: Scene? = none
pub var is_paused = false
pub var speed = 1

// While the world is paused, it still has this many seconds to run, to finish a single step.
var coasting = 0.0

pub fn open(chosen: Scene) {
  land = chosen.land(1)
  @world = World(if @camera.is_upright() { scenes.stand_upright(land) } else { land })
  @scene = chosen
}

pub fn share_turns(sharing: Sharing) { @world.survey.share_turns(sharing) }

pub fn toggle_pause() { (@is_paused, @coasting) = (not @is_paused, 0.0) }

pub fn change_speed() {
  @speed = if @speed == 4 { 1 } else { @speed * 2 }
}

// Plays until halfway through the next slot, when its readings are in the air.
pub fn step_one_slot() {
  @is_paused = true
  @coasting = @world.seconds_to_next_slot() + slot_seconds / 2.0
}

fn run_for(seconds: F64) {
  if not @is_paused { return @world.step(seconds * F64(@speed)) }
  spent = min(seconds, @coasting)
  @coasting -= spent
  @world.step(spent)
}

pub fn show_frame(canvas: HTMLCanvasElement, seconds: F64) {
  (width, height) = (F64(max(canvas.client_width, 1)), F64(max(canvas.client_height, 1)))
  if not @camera.fits(width, height) { @camera = Camera(width, height) }

  // The first scene waits until now, when the window's shape is known.
  if @scene is none { open(:homestead) }

  run_for(seconds)
  graphics.resize_to_display(canvas)
  picture.draw(canvas, @world, @camera.shown())
}
