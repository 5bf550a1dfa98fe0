// The menu of scenes, and the settings for the radios and the sensors.
import icons { Icon }
import widgets/dialog
import widgets/menus
import ../rules/land { Range, least_range, most_range }
import ../rules/pace { Interval, least_interval, most_interval }
import ../world/scenes { Scene }
import ./keeping
import ./state
import ./viewport

table work_at_stake(is_in_this_tab: Bool, is_in_another: Bool) -> Str? {
  false | false => none
  true  | false => "the land that you've changed"
  false | true  => "the land that you've changed in another tab"
  true  | true  => "the land that you've changed, both here and in another tab"
}

action pick(scene: Scene) {
  skip if running

  if work_at_stake(state.is_touched(), keeping.holds_others_work()) is some(work) {
    is_agreed = await dialog.confirm(
      "Replace your layout?",
      detail: "{scene.title} will take the place of {work}. That can't be undone.",
      accept: "Replace",
      decline: "Keep my layout",
      is_destructive: true,
    )
    if not is_agreed { return }
  }

  // In a tall window, a scene is laid out from top to bottom.
  state.open(scene, viewport.is_upright())
  viewport.show_whole_scene()
}

pub view SceneMenu() {
  <menus.Menu
    class="ghost scenes"
    aria-label="Scenes"
    popup_label="Scenes"
    popup_class="scene-list"
  >
    view label() {
      <Icon name={icons.map}/>
      <span>"Scenes"</span>
    }
    for scene in Scene.all {
      <menus.RadioItem checked={state.origin?.scene == scene} on.click={pick(scene)}>
        {scene.title}
      </menus.RadioItem>
    }
  </menus.Menu>
}

pub view Settings() {
  live range = Int(state.world.survey.plan.land.range)
  live interval = Int(state.world.survey.plan.interval)

  <menus.Popover
    class="ghost icon"
    aria-label="Settings"
    popup_label="Settings"
    popup_class="settings"
  >
    view label() { <Icon name={icons.sliders_horizontal}/> }
    <label>
      "Radios reach {@range} m"
      <input
        type="range"
        aria-label="Range"
        min={least_range}
        max={most_range}
        step="5"
        value={@range}
        on.input={if Range.of(value) is some(meters) { state.set_range(meters) }}
      />
      <small>"Louder radios need fewer hops, but a longer round."</small>
    </label>
    <label>
      "A reading about every {@interval} s"
      <input
        type="range"
        aria-label="Interval"
        min={least_interval}
        max={most_interval}
        value={@interval}
        on.input={if Interval.of(value) is some(seconds) { state.set_interval(seconds) }}
      />
      <small>"Rain makes them four times as frequent."</small>
    </label>
  </menus.Popover>
}
