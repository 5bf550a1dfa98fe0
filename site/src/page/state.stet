// What the page keeps, and the frames that move it on.
import browser
import graphics
import ../draw/picture
import ../world/scenes { Scene }
import ../world/world { World }
import ./camera { Camera }

pub var world = World(Scene.empty.land(1))
var camera = Camera(1280.0, 800.0)
var scene: Scene? = none

pub fn open(chosen: Scene) {
  land = chosen.land(1)
  @world = World(if @camera.is_upright() { scenes.stand_upright(land) } else { land })
  @scene = chosen
}

pub fn show_frame(canvas: HTMLCanvasElement, seconds: F64) {
  (width, height) = (F64(max(canvas.client_width, 1)), F64(max(canvas.client_height, 1)))
  if not @camera.fits(width, height) { @camera = Camera(width, height) }

  // The first scene waits until now, when the window's shape is known.
  if @scene is none { open(:homestead) }

  @world.step(seconds)
  graphics.resize_to_display(canvas)
  picture.draw(canvas, @world, @camera.shown())
}
