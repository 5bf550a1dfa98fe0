// The numbers at the top of the page, which say how the survey is going.
import browser
import ../rules/pace { most_interval }
import ../rules/plan { Plan }
import ./focus
import ./state

pub view Figures() {
  live sensors = state.world.survey.plan.land.stations.size - 1
  live cut_off = state.world.survey.plan.tree.hops.count(hops => hops is none)
  live by_hand = state.world.survey.ledger.by_hand
  live missed = state.world.survey.missed
  live delay = state.world.delay.map(seconds => "{seconds.to_fixed(0)} s") else "–"

  <dl class="figures panel">
    <div><dt>"Sensors"</dt><dd id="sensors">"{@sensors}"</dd></div>
    if @cut_off > 0 {
      <div class="cut-off"><dt>"Cut off"</dt><dd id="cut-off">"{@cut_off}"</dd></div>
    }
    <div>
      <dt>"Waiting"</dt><dd id="waiting">{state.world.survey.ledger.waiting().with_commas()}</dd>
    </div>
    <div>
      <dt>"Delivered"</dt>
      <dd id="delivered">{state.world.survey.ledger.delivered.with_commas()}</dd>
    </div>
    if @by_hand > 0 {
      <div><dt>"By hand"</dt><dd id="by-hand">{@by_hand.with_commas()}</dd></div>
    }
    if @missed > 0 {
      <div
        class="missed"
        tabindex="0"
        data-tip="Readings that weren't taken, since a pile was full"
      >
        <dt>"Missed"</dt><dd id="missed">{@missed.with_commas()}</dd>
      </div>
    }
    <div tabindex="0" data-tip="How long the latest readings took to reach the base">
      <dt>"Delay"</dt><dd id="delay">{@delay}</dd>
    </div>
    <StrainFigure/>
  </dl>
}

view StrainFigure() {
  live strain = state.world.survey.plan.bottleneck?.strain

  <div
    class="strain"
    class.too-high={@strain?.is_too_high() == true}
    tabindex="0"
    on.mount={focus.offer(element, :bottleneck)}
  >
    <dt>"Strain"</dt>
    <dd id="strain">{@strain.map(it => "{it.percent()}%") else "–"}</dd>
  </div>
}

pub view StrainNotice() {
  live sentence = about_overload(state.world.survey.plan)

  <p id="overload" role="status">
    if @sentence is some(sentence) { {sentence} }
  </p>
}

fn about_overload(plan: Plan) -> Text? {
  worst = try plan.overloaded()
  remedy = match worst.strain.interval_needed(plan.interval) {
    some(seconds) => "These turns need an interval of {seconds} s or more."
    none => "With these turns, even {most_interval} s won't do."
  }

  "Sensor {worst.sensor} can't keep up. {remedy}"
}
