// The world that the page shows, and all the ways in which the page can change it.
import shading { Vec2 }
import ../rules/land { Land, Range }
import ../rules/plan { Sharing }
import ../world/hand { Hand, Tool }
import ../world/scenes { Scene }
import ../world/world { Interval, World, slot_seconds }

pub var world = World(Scene.empty.land(1))
pub var hand = Hand()
pub var scene: Scene? = none
pub var is_scene_upright = false
var seed = 1
pub var is_paused = false
pub var speed = 1

// While the world is paused, it still has this many seconds to run, to finish a single step.
var coasting = 0.0

// Starts a new survey. Opening the same scene again scatters its sensors afresh.
pub fn open(chosen: Scene, is_upright: Bool) {
  @seed = if @scene == chosen { @seed + 1 } else { 1 }
  land = chosen.land(@seed)
  @world =
    World(if is_upright { scenes.stand_upright(land) } else { land }, @world.survey.plan.sharing)
  (@scene, @is_scene_upright) = (chosen, is_upright)
  @hand.release()
  if chosen == :empty { @hand.tool = :sensors }
}

pub fn set_range(range: Range) {
  @world.survey.rearrange(Land { ..@world.survey.plan.land, range })
}

pub fn set_interval(seconds: Interval) { @world.interval = seconds }

pub fn share_turns(sharing: Sharing) { @world.survey.share_turns(sharing) }

// ## The hand

pub fn choose(tool: Tool) { @hand.tool = tool }

pub fn press(point: Vec2, reach: F32) {
  if @hand.tool == :storm { @world.weather.brew(point) }
  @hand.press(edit @world.survey, point, reach)
}

pub fn hold(point: Vec2, reach: F32, seconds: F64) {
  @hand.hold(edit @world.survey, point, reach, F32(seconds))
}

pub fn release() { @hand.release() }

// ## Time

pub fn toggle_pause() { (@is_paused, @coasting) = (not @is_paused, 0.0) }

pub fn change_speed() {
  @speed = if @speed == 4 { 1 } else { @speed * 2 }
}

// Plays until halfway through the next slot, when its readings are in the air. A step that's
// still under way is finished at once, so that every press counts.
pub fn step_one_slot() {
  @world.step(@coasting)
  @is_paused = true
  @coasting = @world.seconds_to_next_slot() + slot_seconds / 2.0
}

pub fn run_for(seconds: F64) {
  if not @is_paused { return @world.step(seconds * F64(@speed)) }
  spent = min(seconds, @coasting)
  @coasting -= spent
  @world.step(spent)
}
