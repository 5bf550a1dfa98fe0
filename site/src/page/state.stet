// The world that the page shows, and all the ways in which the page can change it.
import shading { Vec2 }
import ../rules/land { Land, Range }
import ../rules/pace { Interval }
import ../rules/plan { Sharing }
import ../rules/survey { Survey }
import ../world/hand { Hand, Tool }
import ../world/layout { Layout, Origin }
import ../world/leg { Leg }
import ../world/scenes { Scene }
import ../world/weather { Weather }
import ../world/world { World, slot_seconds }
import ./keeping

pub var world = World(Scene.empty.land(1))
pub var hand = Hand()
pub var is_paused = false
pub var speed = 1

// This is none until the first survey starts.
pub var origin: Origin? = none

// While the world is paused, it still has this many seconds to run, to finish a single step.
var coasting = 0.0

// This is false until the first frame, and from the loss of the GPU until the next one.
var has_picture = false

pub fn is_drawn() -> Bool { @has_picture }

pub fn note_picture(is_there: Bool) { @has_picture = is_there }

pub fn has_started() -> Bool { @origin is not none }

pub fn is_touched() -> Bool { @origin?.is_touched == true }

// Starts the first survey, on the layout that was kept if there is one.
pub fn start(is_upright: Bool) {
  claim before begin(_) { has_started returned false }

  if not has_started() {
    begin(keeping.recall(Layout.of_scene(:homestead, 1, is_upright, :one_each)))
  }
}

// Starts a new survey. Opening the same scene again scatters its sensors afresh.
pub fn open(chosen: Scene, is_upright: Bool) {
  claim before begin() { is_drawn returned true }

  if not is_drawn() { return }
  seed: u32 = if @origin is some(last) and last.scene == chosen { last.seed +% 1 } else { 1 }
  begin(Layout.of_scene(chosen, seed, is_upright, @world.survey.plan.sharing))
  if chosen == :empty { @hand.tool = :sensors }
  keep_layout()
}

fn begin(layout: Layout) {
  (@world, @origin) = (layout.new_world(), layout.origin)
  @hand.release()
}

fn keep_layout() {
  if @origin is some(origin) { keeping.keep(Layout.of_world(@world, origin)) }
}

pub fn set_range(range: Range) {
  claim before Survey.rearrange() { is_drawn returned true }

  if not is_drawn() { return }
  @world.survey.rearrange(Land { ..@world.survey.plan.land, range })
  keep_layout()
}

pub fn set_interval(seconds: Interval) {
  claim before Survey.set_interval() { is_drawn returned true }

  if not is_drawn() { return }
  @world.survey.set_interval(seconds)
  keep_layout()
}

pub fn share_turns(sharing: Sharing) {
  claim before Survey.share_turns() { is_drawn returned true }

  if not is_drawn() { return }
  @world.survey.share_turns(sharing)
  keep_layout()
}

// ## The hand

pub fn choose(tool: Tool) { @hand.tool = tool }

pub fn press(point: Vec2, reach: F32) {
  claim before Weather.brew() { is_drawn returned true }
  claim before Hand.press() { is_drawn returned true }

  use_tool(() => {
    if @hand.tool == :storm { @world.weather.brew(point) }
    @hand.press(edit @world.survey, point, reach)
  })
}

// Call this for each move of a press that has gone further than a slip.
pub fn go_along(leg: Leg, reach: F32) {
  claim before Hand.sweep() { is_drawn returned true }

  use_tool(() => {
    @hand.end_tap()
    @hand.sweep(edit @world.survey, leg, reach)
  })
}

pub fn follow(point: Vec2, seconds: F64) {
  claim before Hand.follow() { is_drawn returned true }

  use_tool(() => @hand.follow(edit @world.survey, point, F32(seconds)))
}

// Does a tool's work if the page is being drawn, and notes whether that has touched the land.
fn use_tool(work: fn()) {
  if not is_drawn() { return }
  before = copy @world.survey.plan.land
  work()
  if @world.survey.plan.land != before {
    @origin = @origin.map(it => Origin { ..it, is_touched: true })
  }
}

// Every click and drag ends here, even one that's interrupted.
pub fn release() {
  @hand.release()
  keep_layout()
}

pub fn put_back() {
  claim before Survey.put_back() { is_drawn returned true }

  if not is_drawn() { return }
  @world.put_back()
  keep_layout()
}

// ## Time

pub fn toggle_pause() { (@is_paused, @coasting) = (not @is_paused, 0.0) }

pub fn change_speed() {
  @speed = if @speed == 4 { 1 } else { @speed * 2 }
}

// Plays until halfway through the next slot, when its readings are in the air. A step that's
// still under way is finished at once, so that every press counts.
pub fn step_one_slot() {
  @world.step(@coasting)
  @is_paused = true
  @coasting = @world.seconds_to_next_slot() + slot_seconds / 2.0
}

pub fn run_for(seconds: F64) {
  if not @is_paused { return @world.step(seconds * F64(@speed)) }
  spent = min(seconds, @coasting)
  @coasting -= spent
  @world.step(spent)
}
