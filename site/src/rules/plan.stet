// A plan for one arrangement of the land: its relay tree, and the round of slots that repeats.
import json { Json }
import ./land { Land, Station }
import ./slots { Link, Slot, is_clear, is_thrifty, pack }
import ./strain { Bottleneck, Strain, find_bottleneck, is_bottleneck, is_strain, is_within }
import ./tree { Tree, is_path_to_base }

must only panic explicitly

// The most readings that a sensor can send in one turn.
pub const readings_per_turn = 12

const dependents_per_extra_turn = 6

// Turns as needed aims for a strain of this many percent, or less.
const aim = 90

// It searches on each frame of a drag, so it stops before it has packed more turns than this in
// all.
const search_budget = 1500

// With `by_load`, a relay gets extra turns for the sensors that depend on it. With `as_needed`, it
// only gets those that it takes to bring its strain down to the aim.
pub type Sharing = one_each | by_load | as_needed
Sharing is Json

// The average wait between one sensor's readings, in seconds.
pub type Interval = Int where 3 <= it <= 40
pub const usual_interval: Interval = 14

// Other modules can't write these fields, so a plan always matches its land. `dependents` says how
// many other sensors' readings pass through each station, and `turns` how many slots it speaks in.
pub type Plan {
  pub readonly land: Land,
  pub readonly sharing: Sharing,
  pub readonly interval: Interval,
  pub readonly tree: Tree,
  pub readonly dependents: List<Size>,
  pub readonly turns: List<Size>,
  pub readonly slots: List<Slot>,
  pub readonly bottleneck: Bottleneck?,
}
  claim @tree.spans(@land)
  claim @tree.picks_nearest(@land)
  claim @dependents.size == @turns.size == @tree.relays.size
  claim every station, count in @dependents { count == @tree.load(station) }
  // The slots hold the tree's links, all of them and no others.
  claim every slot in @slots {
    every link in slot { is_in_tree(@tree, link) }
  }
  claim every from, relay in @tree.relays {
    if relay is some(to) {
      any slot in @slots { slot.has(Link { from, to }) }
    }
  }
  // No two links in the same slot interfere at either receiver.
  claim every slot in @slots { is_clear(@land, slot) and not slot.is_empty() }
  claim is_thrifty(@land, @slots)
  // Each link has just the share of the slots that's due to it.
  claim every from, relay in @tree.relays {
    if relay is some(to) {
      @slots.count(slot => slot.has(Link { from, to })) == @turns[from]
        and is_due(@turns[from], @sharing, @dependents[from])
    } else {
      @turns[from] == 0
    }
  }
  claim is_bottleneck(@bottleneck, @dependents, @turns, @slots.size, @interval)

// The 6 is README.md's, and is written out so that a slip in `dependents_per_extra_turn` is caught.
spec fn is_due(turns: Int, sharing: Sharing, dependents: Int) -> Bool {
  match sharing {
    :one_each => turns == 1
    :by_load => turns == 1 + dependents / 6
    :as_needed => turns >= 1
  }
}

pub spec fn is_in_tree(tree: Tree, link: Link) -> Bool {
  link.from < tree.relays.size and tree.relays[link.from] == link.to
}

pub fn Plan.new(take land: Land, sharing: Sharing, interval: Interval = usual_interval) -> Plan {
  claim result.land == land and result.sharing == sharing and result.interval == interval

  tree = Tree(land)
  if sharing != :as_needed { return by_rule(land, tree, sharing, interval) }

  one_each = by_rule(land, tree, :one_each, interval)
  if one_each.meets_aim() { return Plan { ..one_each, sharing } }

  by_load = by_rule(land, tree, :by_load, interval)
  shortest = one_each.slots.size
  var best = if by_load.is_better_than(one_each) { by_load } else { one_each }
  best.look_for_better(shortest)
  Plan { ..best, sharing }
}

// The plan for a sharing in which each sensor's turns follow from its dependents.
fn by_rule(land: Land, tree: Tree, sharing: Sharing, interval: Interval) -> Plan {
  proved require tree.spans(land) and tree.picks_nearest(land)
  claim result.land == land and result.sharing == sharing and result.interval == interval

  packed(land, tree, sharing, interval, dependents => {
    if sharing == :by_load { 1 + dependents / dependents_per_extra_turn } else { 1 }
  })
}

// `share` says how many turns a sensor gets, if it has a route and so many dependents.
fn packed(
  land: Land,
  tree: Tree,
  sharing: Sharing,
  interval: Interval,
  share: fn(Size) -> Size,
) -> Plan {
  dependents = tree.dependents()
  turns: List<Size> = List.filled_by(dependents.size, station => {
    if tree.relays[station] is none { 0 } else { share(dependents[station]) }
  })

  slots = pack(land, links_wanted(tree, dependents, turns))
  bottleneck = find_bottleneck(dependents, turns, slots.size, interval)
  Plan { land, sharing, interval, tree, dependents, turns, slots, bottleneck }
}

// The busiest relays come first, since the air is most crowded around them.
fn links_wanted(tree: Tree, dependents: [Size], turns: [Size]) -> List<Link> {
  require dependents.size == turns.size == tree.relays.size
  claim every link in result { is_in_tree(tree, link) }
  claim every from, relay in tree.relays {
    if relay is some(to) {
      result.count(link => link == Link { from, to }) == turns[from]
    }
  }

  var links = List<Link>()
  for from, relay in tree.relays {
    invariant every link: Link {
      links.count(it => it == link)
        == (if link.from < from and is_in_tree(tree, link) { turns[link.from] } else { 0 })
    }

    to = relay else continue
    links.extend(List.filled(turns[from], Link { from, to }))
  }

  links.sorted_by(link => -dependents[link.from])
}

// ## Turns as needed

fn Plan.percent(self) -> Int { @bottleneck?.strain.percent() else 0 }

fn Plan.meets_aim(self) -> Bool { @percent() <= aim }

// Of plans that meet the aim, the shorter is better. Otherwise it's the less strained.
fn Plan.is_better_than(self, other: Plan) -> Bool {
  (some(mine), some(theirs)) = (@bottleneck, other.bottleneck) else return false
  if not (@meets_aim() and other.meets_aim()) {
    if theirs.strain.exceeds(mine.strain) { return true }
    if mine.strain.exceeds(theirs.strain) { return false }
  }

  @slots.size < other.slots.size
}

// Gives each sensor the turns that it would need in a round of this length. If those make the round
// longer than that, it tries again with the new length.
fn Plan.look_for_better(edit self, shortest: Size) {
  (land, tree, interval) = (copy @land, copy @tree, @interval)
  var length = shortest, budget = search_budget

  // Once even a sensor with no dependents needs a second turn, more turns only repeat the round.
  while turns_needed(0, length, interval) == 1 {
    cost = @dependents[1..].sum(count => turns_needed(count, length, interval))
    if not 0 < cost <= budget { return }
    budget -= cost

    tried = packed(land, tree, :as_needed, interval, count => turns_needed(count, length, interval))
    if tried.is_better_than(self) and tried.is_worth_its_length(self) { self = tried }
    if tried.meets_aim() { return }

    // A long round could otherwise use up the budget, a slot at a time.
    length = max(tried.slots.size, length + length / 8)
  }
}

// A longer round means longer delays, so it has to keep up, or else take a tenth off the strain.
fn Plan.is_worth_its_length(self, other: Plan) -> Bool {
  @slots.size <= other.slots.size
    or @meets_aim()
    or @percent() <= 100 < other.percent()
    or @percent() <= other.percent() - other.percent() / 10
}

// The fewest turns that keep a sensor within the aim, in a round of this many slots.
fn turns_needed(dependents: Size, slots: Size, interval: Interval) -> Size {
  max(Strain(dependents, 1, slots, interval).percent().ceil_div(aim), 1)
}

// ## What a plan says about each sensor

pub fn Plan.strain_of(self, sensor: Station) -> Strain? {
  require sensor < @land.stations.size
  claim (result is none) == (@tree.relays[sensor] is none)
  claim if result is some(strain) {
    is_strain(strain, @tree.load(sensor), @turns[sensor], @slots.size, @interval)
  }

  if @turns[sensor] == 0 { return none }
  Strain(@dependents[sensor], @turns[sensor], @slots.size, @interval)
}

// The bottleneck, if it can't keep up.
pub fn Plan.overloaded(self) -> Bottleneck? {
  claim if @bottleneck is some(worst) and not is_within(worst.strain, 100) {
    result == worst
  } else {
    result is none
  }

  worst = try @bottleneck
  if worst.strain.is_too_high() { worst } else { none }
}

// The positions in the round of the slots in which this sensor speaks.
pub fn Plan.turns_of(self, sensor: Station) -> List<Size> {
  claim every at: Size {
    result.count(turn => turn == at)
      == Int(at < @slots.size and any link in @slots[at] { link.from == sensor })
  }

  var turns = List<Size>()
  for at, slot in @slots {
    if slot.any(link => link.from == sensor) { turns.push(at) }
  }

  turns
}

// Both have a route, and a slot that held just their two links wouldn't be clear.
spec fn Plan.are_rivals(self, sensor: Station, other: Station) -> Bool {
  sensor != other
    and @tree.relays.get(sensor) is some(some(relay))
    and @tree.relays.get(other) is some(some(others_relay))
    and not is_clear(@land, [
      Link { from: sensor, to: relay },
      Link { from: other, to: others_relay },
    ])
}

// The other sensors whose links clash with this one's, so that they can never share its slot.
pub fn Plan.rivals_of(self, sensor: Station) -> List<Station> {
  require sensor < @land.stations.size
  claim every other: Station {
    result.count(rival => rival == other) == Int(@are_rivals(sensor, other))
  }

  own = Link { from: sensor, to: @tree.relays[sensor] else return [] }
  var rivals = List<Station>()
  for from, relay in @tree.relays {
    invariant every other: Station {
      rivals.count(rival => rival == other) == Int(other < from and @are_rivals(sensor, other))
    }

    if from != sensor and relay is some(to) and own.clashes(Link { from, to }, @land) {
      rivals.push(from)
    }
  }

  rivals
}

// Every sensor that has any path to the base has a turn in the round.
pub proof fn everyone_has_a_turn(plan: Plan, path: [Station]) {
  require is_path_to_base(plan.land, path) and path[0] != land.base
  claim any slot in plan.slots {
    any link in slot { link.from == path[0] }
  }

  tree.finds_every_path(plan.land, plan.tree, path)
}
