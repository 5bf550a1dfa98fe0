// A plan for one arrangement of the land: its relay tree, and the round of slots that repeats.
import json { Json }
import ./land { Land, Station }
import ./slots { Link, Slot, is_clear, is_thrifty, pack }
import ./strain {
  Bottleneck, Strain, find_bottleneck, is_bottleneck, is_higher, is_strain, is_within,
}
import ./tree { Tree, is_path_to_base }

must only panic explicitly

// The most readings that a sensor can send in one turn.
pub const readings_per_turn = 12

const dependents_per_extra_turn = 6

// Turns as needed aims for a strain of this many percent, or less.
const aim = 90

// It searches on each frame of a drag, so it packs no more turns than this in all of its tries.
const search_budget = 1500

// With `by_load`, a relay gets extra turns for the sensors that depend on it. With `as_needed`, it
// gets them where they help to bring the strain down to the aim.
pub type Sharing = one_each | by_load | as_needed
Sharing is Json

// The average wait between one sensor's readings, in seconds.
pub type Interval = Int where 3 <= it <= 40
pub const usual_interval: Interval = 14

// Other modules can't write these fields, so a plan always matches its land. `dependents` says how
// many other sensors' readings pass through each station, and `turns` how many slots it speaks in.
pub type Plan {
  pub readonly land: Land,
  pub readonly sharing: Sharing,
  pub readonly interval: Interval,
  pub readonly tree: Tree,
  pub readonly dependents: List<Size>,
  pub readonly turns: List<Size>,
  pub readonly slots: List<Slot>,
  pub readonly bottleneck: Bottleneck?,
}
  claim @tree.spans(@land)
  claim @tree.picks_nearest(@land)
  claim @dependents.size == @turns.size == @tree.relays.size
  claim every station, count in @dependents { count == @tree.load(station) }
  // The slots hold the tree's links, all of them and no others.
  claim every slot in @slots {
    every link in slot { is_in_tree(@tree, link) }
  }
  claim every from, relay in @tree.relays {
    if relay is some(to) {
      any slot in @slots { slot.has(Link { from, to }) }
    }
  }
  // No two links in the same slot interfere at either receiver.
  claim every slot in @slots { is_clear(@land, slot) and not slot.is_empty() }
  claim is_thrifty(@land, @slots)
  // Each link has just the share of the slots that's due to it.
  claim every from, relay in @tree.relays {
    if relay is some(to) {
      @slots.count(slot => slot.has(Link { from, to })) == @turns[from]
        and is_due(@turns[from], @sharing, @dependents[from])
    } else {
      @turns[from] == 0
    }
  }
  claim is_bottleneck(@bottleneck, @dependents, @turns, @slots.size, @interval)

// The 6 is README.md's, and is written out so that a slip in `dependents_per_extra_turn` is caught.
spec fn is_due(turns: Int, sharing: Sharing, dependents: Int) -> Bool {
  match sharing {
    :one_each => turns == 1
    :by_load => turns == 1 + dependents / 6
    :as_needed => turns >= 1
  }
}

pub spec fn is_in_tree(tree: Tree, link: Link) -> Bool {
  link.from < tree.relays.size and tree.relays[link.from] == link.to
}

pub fn Plan.new(take land: Land, sharing: Sharing, interval: Interval = usual_interval) -> Plan {
  claim result.land == land and result.sharing == sharing and result.interval == interval

  tree = Tree(land)
  if sharing != :as_needed { return by_rule(land, tree, sharing, interval) }

  one_each = by_rule(land, tree, :one_each, interval)
  if one_each.meets_aim() { return Plan { ..one_each, sharing } }

  by_load = by_rule(land, tree, :by_load, interval)
  shortest = one_each.slots.size
  start = if by_load.is_better_than(one_each) { by_load } else { one_each }
  best = improved(start, shortest)
  Plan { ..best, sharing }
}

// The plan for a sharing in which each sensor's turns follow from its dependents.
fn by_rule(land: Land, tree: Tree, sharing: Sharing, interval: Interval) -> Plan {
  proved require tree.spans(land) and tree.picks_nearest(land)
  claim result.land == land and result.sharing == sharing and result.interval == interval

  dependents = tree.dependents()
  turns: List<Size> = List.filled_by(dependents.size, station => match sharing {
    _ if tree.relays[station] is none => 0
    :by_load => 1 + dependents[station] / dependents_per_extra_turn
    else => 1
  })

  slots = pack_turns(land, tree, dependents, turns)
  bottleneck = find_bottleneck(dependents, turns, slots.size, interval)
  Plan { land, sharing, interval, tree, dependents, turns, slots, bottleneck }
}

fn pack_turns(land: Land, tree: Tree, dependents: [Size], turns: [Size]) -> List<Slot> {
  proved require dependents.size == turns.size == tree.relays.size == land.stations.size
  claim every slot in result { is_clear(land, slot) and not slot.is_empty() }
  claim is_thrifty(land, result)
  claim every slot in result {
    every link in slot { is_in_tree(tree, link) }
  }

  claim every from, relay in tree.relays {
    if relay is some(to) {
      result.count(slot => slot.has(Link { from, to })) == turns[from]
    }
  }

  pack(land, links_wanted(tree, dependents, turns))
}

// The busiest relays come first, since the air is most crowded around them.
fn links_wanted(tree: Tree, dependents: [Size], turns: [Size]) -> List<Link> {
  require dependents.size == turns.size == tree.relays.size
  claim every link in result { is_in_tree(tree, link) }
  claim every from, relay in tree.relays {
    if relay is some(to) {
      result.count(link => link == Link { from, to }) == turns[from]
    }
  }

  var links = List<Link>()
  for from, relay in tree.relays {
    invariant every link: Link {
      links.count(it => it == link)
        == (if link.from < from and is_in_tree(tree, link) { turns[link.from] } else { 0 })
    }

    to = relay else continue
    links.extend(List.filled(turns[from], Link { from, to }))
  }

  links.sorted_by(link => -dependents[link.from])
}

// ## Turns as needed

fn Plan.percent(self) -> Int { @bottleneck?.strain.percent() else 0 }

fn Plan.meets_aim(self) -> Bool {
  claim result == is_at_ease(self)

  @percent() <= aim
}

// Of plans that meet the aim, the shorter is better. Of those that don't, it's the less strained.
fn Plan.is_better_than(self, other: Plan) -> Bool {
  claim if result { does_as_well(self, other) } else { does_as_well(other, self) }

  if @meets_aim() != other.meets_aim() { return @meets_aim() }
  if not @meets_aim() and (@bottleneck, other.bottleneck) is (some(mine), some(theirs)) {
    if theirs.strain.exceeds(mine.strain) { return true }
    if mine.strain.exceeds(theirs.strain) { return false }
  }

  @slots.size < other.slots.size
}

// Gives each sensor the turns that it would need in a round of some length. If those make the round
// longer than that, it tries again with the new length.
fn improved(start: Plan, shortest: Size) -> Plan {
  claim result.land == start.land and result.interval == start.interval
  claim does_as_well(result, start)

  var best = copy start, length = shortest, budget = search_budget

  // Once even a sensor with no dependents needs a second turn, more turns only repeat the round.
  while turns_needed(0, length, start.interval) == 1 {
    decreases budget

    // However the search goes, a plan only gives way to one that does as well.
    invariant does_as_well(best, start)

    turns = start.turns_for_round(length)
    cost = turns.sum(count => i128(count))
    if not 0 < cost <= budget { break }
    budget -= Int(cost)

    tried = start.with_turns(turns)
    if tried.is_better_than(best) and tried.is_worth_its_length(best) { best = copy tried }

    if tried.meets_aim() { break }

    // A long round could otherwise use up the budget, a slot at a time.
    length = max(tried.slots.size, length + length / 8)
  }

  best
}

spec fn Plan.leaves_nobody_silent(self, turns: [Size]) -> Bool {
  turns.size == @tree.relays.size
    and every station, count in turns { (count == 0) == (@tree.relays[station] is none) }
}

fn Plan.turns_for_round(self, slots: Size) -> List<Size> {
  claim @leaves_nobody_silent(result)

  List.filled_by(@dependents.size, station => {
    if @tree.relays[station] is none {
      0
    } else {
      turns_needed(@dependents[station], slots, @interval)
    }
  })
}

fn Plan.with_turns(self, turns: [Size]) -> Plan {
  proved require @leaves_nobody_silent(turns)
  claim result.land == @land and result.interval == @interval

  slots = pack_turns(@land, @tree, @dependents, turns)
  bottleneck = find_bottleneck(@dependents, turns, slots.size, @interval)
  Plan { ..self, sharing: :as_needed, turns, slots, bottleneck }
}

// A longer round means longer delays, so it has to meet the aim, end an overload, or take a tenth
// off the strain.
fn Plan.is_worth_its_length(self, other: Plan) -> Bool {
  @slots.size <= other.slots.size
    or @meets_aim()
    or @percent() <= 100 < other.percent()
    or @percent() <= other.percent() - other.percent() / 10
}

// The fewest turns that keep a sensor within the aim, in a round of this many slots.
fn turns_needed(dependents: Size, slots: Size, interval: Interval) -> Size {
  max(Strain(dependents, 1, slots, interval).percent().ceil_div(aim), 1)
}

// The 90 is README.md's. A plan in which nobody has a route has no strain.
spec fn is_at_ease(plan: Plan) -> Bool {
  if plan.bottleneck is some(worst) { is_within(worst.strain, 90) }
}

spec fn is_more_strained(plan: Plan, other: Plan) -> Bool {
  plan.bottleneck is some(mine)
    and (if other.bottleneck is some(theirs) { is_higher(mine.strain, theirs.strain) })
}

// If the other is at 90% or less, so is this, in no more slots. Above 90%, it's no more strained.
spec fn does_as_well(plan: Plan, other: Plan) -> Bool {
  (if is_at_ease(other) { is_at_ease(plan) and plan.slots.size <= other.slots.size })
    and (is_at_ease(plan) or not is_more_strained(plan, other))
}

// If one turn each will do, it has just those slots. Otherwise it does as well as both others.
spec fn keeps_its_promises(as_needed: Plan, one_each: Plan, by_load: Plan) -> Bool {
  if is_at_ease(one_each) {
    as_needed.slots == one_each.slots and is_at_ease(as_needed)
  } else {
    does_as_well(as_needed, one_each) and does_as_well(as_needed, by_load)
  }
}

pub proof fn as_needed_is_never_worse(land: Land, interval: Interval) {
  claim if Plan(land, :as_needed, interval) returns as_needed {
    if Plan(land, :one_each, interval) returns one_each {
      if Plan(land, :by_load, interval) returns by_load {
        keeps_its_promises(as_needed, one_each, by_load)
      }
    }
  }
}

// ## What a plan says about each sensor

pub fn Plan.strain_of(self, sensor: Station) -> Strain? {
  require sensor < @land.stations.size
  claim (result is none) == (@tree.relays[sensor] is none)
  claim if result is some(strain) {
    is_strain(strain, @tree.load(sensor), @turns[sensor], @slots.size, @interval)
  }

  if @turns[sensor] == 0 { return none }
  Strain(@dependents[sensor], @turns[sensor], @slots.size, @interval)
}

// The bottleneck, if it can't keep up.
pub fn Plan.overloaded(self) -> Bottleneck? {
  claim if @bottleneck is some(worst) and not is_within(worst.strain, 100) {
    result == worst
  } else {
    result is none
  }

  worst = try @bottleneck
  if worst.strain.is_too_high() { worst } else { none }
}

// The positions in the round of the slots in which this sensor speaks.
pub fn Plan.turns_of(self, sensor: Station) -> List<Size> {
  claim every at: Size {
    result.count(turn => turn == at)
      == Int(at < @slots.size and any link in @slots[at] { link.from == sensor })
  }

  var turns = List<Size>()
  for at, slot in @slots {
    if slot.any(link => link.from == sensor) { turns.push(at) }
  }

  turns
}

// Both have a route, and a slot that held just their two links wouldn't be clear.
spec fn Plan.are_rivals(self, sensor: Station, other: Station) -> Bool {
  sensor != other
    and @tree.relays.get(sensor) is some(some(relay))
    and @tree.relays.get(other) is some(some(others_relay))
    and not is_clear(@land, [
      Link { from: sensor, to: relay },
      Link { from: other, to: others_relay },
    ])
}

// The other sensors whose links clash with this one's, so that they can never share its slot.
pub fn Plan.rivals_of(self, sensor: Station) -> List<Station> {
  require sensor < @land.stations.size
  claim every other: Station {
    result.count(rival => rival == other) == Int(@are_rivals(sensor, other))
  }

  own = Link { from: sensor, to: @tree.relays[sensor] else return [] }
  var rivals = List<Station>()
  for from, relay in @tree.relays {
    invariant every other: Station {
      rivals.count(rival => rival == other) == Int(other < from and @are_rivals(sensor, other))
    }

    if from != sensor and relay is some(to) and own.clashes(Link { from, to }, @land) {
      rivals.push(from)
    }
  }

  rivals
}

// Every sensor that has any path to the base has a turn in the round.
pub proof fn everyone_has_a_turn(plan: Plan, path: [Station]) {
  require is_path_to_base(plan.land, path) and path[0] != land.base
  claim any slot in plan.slots {
    any link in slot { link.from == path[0] }
  }

  tree.finds_every_path(plan.land, plan.tree, path)
}
