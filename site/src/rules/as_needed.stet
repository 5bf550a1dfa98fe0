// Turns as needed: its search for a round, and what it promises.
part of plan

// Turns as needed aims for a strain of this many percent, or less.
const aim = 90

// It searches on each frame of a drag, so it packs no more turns than this in all of its tries.
const search_budget = 1500

// ## The search

fn plan_as_needed(land: Land, tree: Tree, interval: Interval) -> Plan {
  proved require tree.spans(land) and tree.picks_nearest(land)
  claim result.land == land and result.sharing == :as_needed and result.interval == interval

  one_each = by_rule(land, tree, :one_each, interval)
  if one_each.meets_aim() { return Plan { ..one_each, sharing: :as_needed } }

  by_load = by_rule(land, tree, :by_load, interval)
  shortest = one_each.slots.size
  start = if by_load.is_better_than(one_each) { by_load } else { one_each }
  best = improved(start, shortest)
  Plan { ..best, sharing: :as_needed }
}

fn Plan.percent(self) -> Int { @bottleneck?.strain.percent() else 0 }

fn Plan.meets_aim(self) -> Bool {
  claim result == is_at_ease(self)

  @percent() <= aim
}

// Of plans that meet the aim, the shorter is better. Of those that don't, it's the less strained.
fn Plan.is_better_than(self, other: Plan) -> Bool {
  claim if result { does_as_well(self, other) } else { does_as_well(other, self) }

  if @meets_aim() != other.meets_aim() { return @meets_aim() }
  if not @meets_aim() and (@bottleneck, other.bottleneck) is (some(mine), some(theirs)) {
    if theirs.strain.exceeds(mine.strain) { return true }
    if mine.strain.exceeds(theirs.strain) { return false }
  }

  @slots.size < other.slots.size
}

// Gives each sensor the turns that it would need in a round of some length. If those make the round
// longer than that, it tries again with the new length.
fn improved(start: Plan, shortest: Size) -> Plan {
  claim result.land == start.land and result.interval == start.interval
  claim does_as_well(result, start)

  var best = copy start, length = shortest, budget = search_budget

  // Once even a sensor with no dependents needs a second turn, more turns only repeat the round.
  while turns_needed(0, length, start.interval) == 1 {
    decreases budget

    // However the search goes, a plan only gives way to one that does as well.
    invariant does_as_well(best, start)

    turn_counts = start.turn_counts_for_round(length)
    cost = turn_counts.sum(count => i128(count))
    if not 0 < cost <= budget { break }
    budget -= Int(cost)

    tried = start.with_turn_counts(turn_counts)
    if tried.is_better_than(best) and tried.is_worth_its_length(best) { best = copy tried }

    if tried.meets_aim() { break }

    // A long round could otherwise use up the budget, a slot at a time.
    length = max(tried.slots.size, length + length / 8)
  }

  best
}

spec fn Plan.leaves_nobody_silent(self, turn_counts: [Size]) -> Bool {
  turn_counts.size == @tree.relays.size
    and every station, count in turn_counts { (count == 0) == (@tree.relays[station] is none) }
}

fn Plan.turn_counts_for_round(self, slots: Size) -> List<Size> {
  claim @leaves_nobody_silent(result)

  List.filled_by(@dependents.size, station => {
    if @tree.relays[station] is none {
      0
    } else {
      turns_needed(@dependents[station], slots, @interval)
    }
  })
}

fn Plan.with_turn_counts(self, turn_counts: [Size]) -> Plan {
  proved require @leaves_nobody_silent(turn_counts)
  claim result.land == @land and result.interval == @interval

  slots = pack_turns(@land, @tree, @dependents, turn_counts)
  bottleneck = find_bottleneck(@dependents, turn_counts, slots.size, @interval)
  Plan { ..self, sharing: :as_needed, turn_counts, slots, bottleneck }
}

// A longer round means longer delays, so it has to meet the aim, end an overload, or take a tenth
// off the strain.
fn Plan.is_worth_its_length(self, other: Plan) -> Bool {
  @slots.size <= other.slots.size
    or @meets_aim()
    or @percent() <= 100 < other.percent()
    or @percent() <= other.percent() - other.percent() / 10
}

// The fewest turns that keep a sensor within the aim, in a round of this many slots.
fn turns_needed(dependents: Size, slots: Size, interval: Interval) -> Size {
  max(Strain(dependents, 1, slots, interval).percent().ceil_div(aim), 1)
}

// ## The promises

// The 90 is README.md's. A plan in which nobody has a route has no strain.
spec fn is_at_ease(plan: Plan) -> Bool {
  if plan.bottleneck is some(worst) { is_within(worst.strain, 90) }
}

spec fn is_more_strained(plan: Plan, other: Plan) -> Bool {
  plan.bottleneck is some(mine)
    and (if other.bottleneck is some(theirs) { is_higher(mine.strain, theirs.strain) })
}

// If the other is at 90% or less, so is this, in no more slots. Above 90%, it's no more strained.
spec fn does_as_well(plan: Plan, other: Plan) -> Bool {
  (if is_at_ease(other) { is_at_ease(plan) and plan.slots.size <= other.slots.size })
    and (is_at_ease(plan) or not is_more_strained(plan, other))
}

// If one turn each will do, it has just those slots. Otherwise it does as well as both others.
spec fn keeps_its_promises(as_needed: Plan, one_each: Plan, by_load: Plan) -> Bool {
  if is_at_ease(one_each) {
    as_needed.slots == one_each.slots and is_at_ease(as_needed)
  } else {
    does_as_well(as_needed, one_each) and does_as_well(as_needed, by_load)
  }
}

pub proof fn as_needed_is_never_worse(land: Land, interval: Interval) {
  claim if Plan(land, :as_needed, interval) returns as_needed {
    if Plan(land, :one_each, interval) returns one_each {
      if Plan(land, :by_load, interval) returns by_load {
        keeps_its_promises(as_needed, one_each, by_load)
      }
    }
  }
}
