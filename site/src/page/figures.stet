// The numbers at the top of the page, which say how the survey is going.
import ./state

pub view Figures() {
  live sensors = state.world.survey.plan.land.stations.size - 1
  live cut_off = state.world.survey.plan.tree.hops.count(hops => hops is none)
  live by_hand = state.world.survey.ledger.by_hand
  live delay = state.world.delay.map(seconds => "{seconds.to_fixed(0)} s") else "–"

  <dl class="figures panel">
    <div><dt>"Sensors"</dt><dd id="sensors">"{@sensors}"</dd></div>
    if @cut_off > 0 {
      <div class="cut-off"><dt>"Cut off"</dt><dd id="cut-off">"{@cut_off}"</dd></div>
    }
    <div>
      <dt>"Waiting"</dt><dd id="waiting">{state.world.survey.ledger.waiting().with_commas()}</dd>
    </div>
    <div>
      <dt>"Delivered"</dt>
      <dd id="delivered">{state.world.survey.ledger.delivered.with_commas()}</dd>
    </div>
    if @by_hand > 0 {
      <div><dt>"By hand"</dt><dd id="by-hand">{@by_hand.with_commas()}</dd></div>
    }
    <div tabindex="0" data-tip="How long the latest readings took to reach the base">
      <dt>"Delay"</dt><dd id="delay">{@delay}</dd>
    </div>
  </dl>
}
