// The tools to choose from, and a line that says how to use the chosen one.
import icons { Drawing, Icon }
import ../world/hand { Tool, most_hills, most_sensors }
import ./state

pub table label_of(tool: Tool) -> Str {
  :move    => "Move"
  :sensors => "Sensors"
  :base    => "Base"
  :hills   => "Hills"
  :storm   => "Storm"
  :remove  => "Remove"
}

table icon_of(tool: Tool) -> Drawing {
  :move    => icons.hand
  :sensors => icons.radio_tower
  :base    => icons.warehouse
  :hills   => icons.mountain
  :storm   => icons.cloud_rain
  :remove  => icons.shovel
}

table hint_for(tool: Tool) -> Str {
  :move    => "Drag a sensor, a hill or the barn, and watch everyone find new turns."
  :sensors => "Press to plant a sensor, or drag to scatter them."
  :base    => "Press where the base should stand."
  :hills   => "Hold to raise a hill, or drag for a ridge. Hills block both speech and noise."
  :storm   => "Press to call a storm. Sensors in the rain take a rush of blue readings."
  :remove  => "Sweep up sensors, or level a hill. Readings are carried home by hand."
}

pub view Toolbar() {
  <div class="segmented tools" role="group" aria-label="Tools">
    for tool in Tool.all {
      <button
        aria-label={label_of(tool)}
        aria-pressed={state.hand.tool == tool}
        on.click={state.choose(tool)}
      >
        <Icon name={icon_of(tool)}/>
        <span>{label_of(tool)}</span>
      </button>
    }
  </div>
}

pub view ToolHint() {
  live sensors = state.world.survey.plan.land.stations.size - 1
  live hills = state.world.survey.plan.land.hills.size

  <p id="hint" role="status">
    match state.hand.tool {
      :sensors
        if @sensors
          >= most_sensors => "All {most_sensors} sensors are out. Remove one to plant another."
      :hills
        if @hills
          >= most_hills => "There's only earth for {most_hills} hills. Level one to raise another."
      else => "{hint_for(state.hand.tool)}"
    }
  </p>
}
