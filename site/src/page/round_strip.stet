// The round, as a row of slots. Each is as tall as the number of sensors that speak in it.
import browser
import ../draw/colors { slot_hue }
import ./focus
import ./state

pub view RoundStrip() {
  live sizes = state.world.survey.plan.slots.map(slot => slot.size)
  live fullest = max(@sizes.max() else 0, 5)
  live playing = min(state.world.survey.round.played, @sizes.size)

  <div class="round">
    if @sizes.is_empty() {
      <p>"No sensor can reach the base. Put one near the barn to start a round."</p>
    } else {
      <p>
        <b id="round">"Round {state.world.survey.round.number}"</b>
        <span id="slot">"Slot {@playing} of {@sizes.size}"</span>
      </p>
      <ol aria-label="Slots">
        for slot, size in @sizes key slot {
          <li
            aria-label="Slot {slot + 1}: {size.with_noun("speaker", "speakers")}"
            tabindex="0"
            on.mount={focus.offer(element, :slot(slot))}
            aria-current={slot + 1 == @playing}
            style.color="hsl({slot_hue(slot, @sizes.size)} 100% 72%)"
          >
            <span
              style.height="{size * 100 / @fullest}%"
              style.background-size="100% {100.0 / F64(size)}%"
            ></span>
          </li>
        }
      </ol>
    }
  </div>
}
