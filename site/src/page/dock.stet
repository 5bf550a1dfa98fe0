// The controls at the bottom of the page.
import icons { Icon }
import ../rules/plan { Sharing }
import ./guide { Guide }
import ./options { SceneMenu, Settings }
import ./press
import ./round_strip { RoundStrip }
import ./state
import ./toolbar { Toolbar }
import ./viewport

pub view Dock() {
  <footer class="panel">
    <div class="top">
      <RoundStrip/>
      <button
        class="ghost put-back"
        aria-label="Put back"
        data-tip="Put back what Remove has just taken"
        disabled={state.world.survey.removal is none}
        on.click={press.put_back()}
      >
        <Icon name={icons.undo_2}/>
        <span>"Put back"</span>
      </button>
      <button
        class="ghost icon"
        aria-label="Show the whole scene"
        data-tip="Show the whole scene"
        on.click={viewport.show_whole_scene()}
      >
        <Icon name={icons.scan}/>
      </button>
      <SceneMenu/>
      <Settings/>
      <Guide/>
    </div>
    <div class="controls">
      <Toolbar/>
      <div class="segmented sharings" role="group" aria-label="Turns in a round">
        <SharingButton
          sharing={:one_each}
          label="One turn each"
          tip="Every sensor speaks once in a round"
        />
        <SharingButton
          sharing={:by_load}
          label="Turns by load"
          tip="Busy relays speak more often, and the round is longer"
        />
        <SharingButton
          sharing={:as_needed}
          label="Turns as needed"
          tip="Extra turns where they help, aiming for a strain of 90% or less"
        />
      </div>
      <Playback/>
    </div>
  </footer>
}

view SharingButton(sharing: Sharing, label: Str, tip: Str) {
  <button
    aria-pressed={state.world.survey.plan.sharing == sharing}
    data-tip={tip}
    on.click={state.share_turns(sharing)}
  >
    {label}
  </button>
}

view Playback() {
  live label = if state.is_paused { "Play" } else { "Pause" }

  <div class="playback">
    <button
      class="ghost icon"
      aria-label={@label}
      data-tip={@label}
      on.click={state.toggle_pause()}
    >
      <Icon name={if state.is_paused { icons.play } else { icons.pause }}/>
    </button>
    <button
      class="ghost icon"
      aria-label="Next slot"
      data-tip="Next slot"
      on.click={state.step_one_slot()}
    >
      <Icon name={icons.step_forward}/>
    </button>
    <button
      class="ghost icon"
      aria-label="Speed {state.speed}×"
      data-tip="Speed"
      on.click={state.change_speed()}
    >
      "{state.speed}×"
    </button>
  </div>
}
