// A card that says in words what the spotlight shows.
import ../rules/land { Station, base }
import ../rules/plan { Plan }
import ../rules/survey { Survey }
import ./focus
import ./state

data Notes { title: Text, lines: List<Text> }

pub view Card() {
  live notes: Notes? = match focus.current {
    some(:station(station)) if station == base => about_base(state.world.survey.plan)
    some(:station(sensor)) => about_sensor(state.world.survey, sensor)
    some(:slot(slot)) => about_slot(state.world.survey.plan, slot)
    else => none
  }

  if @notes is some(notes) {
    // On a sideways touch screen, style.css widens a card by this, so that it stays short.
    letters = notes.lines.sum(line => line.size)
    <aside class="panel" style.--letters={letters}>
      <h2>{notes.title}</h2>
      for k, line in notes.lines key k { <p>{line}</p> }
    </aside>
  }
}

fn about_base(plan: Plan) -> Notes {
  (served, direct) = (plan.dependents[base], plan.tree.relays.count(relay => relay == base))
  Notes {
    title: "The base",
    lines: [
      "It hears from {served.with_noun("sensor", "sensors")}, {direct} of them directly.",
      "It can only listen to one at a time.",
    ],
  }
}

fn about_sensor(survey: Survey, sensor: Station) -> Notes {
  plan = survey.plan
  var lines: List<Text> = [
    "It holds {survey.ledger.piles[sensor].size.with_noun("reading", "readings")}.",
  ]
  if survey.is_full(sensor) { lines.push("Its pile is full, so new readings are on hold.") }

  if plan.tree.hops[sensor] is some(hops) {
    slots = plan.slots_of(sensor).map(slot => "{slot + 1}")
    lines.extend([
      "It's {hops.with_noun("hop", "hops")} from the base, and relays for {plan.dependents[sensor].with_noun("other", "others")}.",
      "It speaks in {if slots.size == 1 { "slot" } else { "slots" }} {slots.join(", ")}.",
      "It takes turns with {plan.rivals_of(sensor).size.with_noun("neighbor", "neighbors")}, ringed in red.",
    ])
  } else {
    lines.push("It has no path to the base, so it keeps them until it does.")
  }

  if plan.strain_of(sensor) is some(strain) { lines.push("Its strain is {strain.percent()}%.") }
  lines.push("It has missed {survey.missed_by[sensor].with_noun("reading", "readings")}.")

  Notes { title: "Sensor {sensor}", lines }
}

fn about_slot(plan: Plan, slot: Size) -> Notes {
  Notes {
    title: "Slot {slot + 1}",
    lines: [
      "{plan.slots[slot].size.with_noun("sensor speaks", "sensors speak")} in it. Each one's noise carries to its dashed line.",
      "Each receiver, ringed in white, hears just its own sender.",
    ],
  }
}
