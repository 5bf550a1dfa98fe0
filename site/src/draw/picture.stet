// Puts one frame together, from the ground up.
import browser
import graphics { Extent, Frame }
import shading { Camera2d, black, transparent }
import ../world/world { World }
import ./bottleneck
import ./grass
import ./ground
import ./hills
import ./links
import ./look { Look }
import ./readings
import ./rings
import ./spotlight { Focus }
import ./stations
import ./storms

pub fn draw(canvas: HTMLCanvasElement, world: World, view: Camera2d, focus: Focus?) {
  var frame = Frame.new(canvas)
  look = Look(world.time, view, view.size.y / F32(frame.height))
  (width, height) = soft_size(frame)
  (plan, masts) = (world.survey.plan, stations.masts(world))

  relief = frame.render_to_texture(width, height, transparent, (edit pass) => {
    hills.draw_relief(edit pass, look, plan.land.hills)
  })

  field = frame.render_to_texture(width, height, transparent, (edit pass) => {
    ground.draw(edit pass, look, relief)
    storms.draw_shade(edit pass, world.weather.storms)
    stations.draw_lamplight(edit pass, look, masts)
  })

  waves = frame.render_to_texture(width, height, transparent, (edit pass) => {
    rings.draw(edit pass, look, world)
  })

  frame.render_to_screen(black, (edit pass) => {
    pass.camera = view
    pass.fill(pixel => field.sample(pixel.uv).rgb() * 0.8)
    grass.draw(edit pass, look, grass.Layers { relief, field, waves })
    pass.fill_with_alpha(:add, pixel => waves.sample(pixel.uv).rgb().with_alpha(0.3))
    storms.draw_rain(edit pass, look, world.weather.storms)
    links.draw(edit pass, look, links.of_tree(plan, look) + links.of_calls(world))
    readings.draw(edit pass, look, world.beads.all())
    if focus is some(subject) { spotlight.draw(edit pass, look, plan, subject) }
    stations.draw(edit pass, look, masts)
    bottleneck.draw(edit pass, look, plan)
  })
}

// The layers under the grass have no sharp edges, so on a large screen they can be smaller than it.
fn soft_size(frame: Frame) -> (Extent, Extent) {
  shrink = max(frame.width, frame.height).ceil_div(1400)
  (frame.width.ceil_div(shrink), frame.height.ceil_div(shrink))
}
