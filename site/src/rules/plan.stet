// A plan for one arrangement of the land: its relay tree, and the round of slots that repeats.
import json { Json }
import ./land { Land, Station }
import ./slots { Link, Slot, is_clear, is_thrifty, pack }
import ./strain { Bottleneck, Strain, find_bottleneck, is_bottleneck, is_strain, is_within }
import ./tree { Tree, is_path_to_base }

must only panic explicitly

// The most readings that a sensor can send in one turn.
pub const readings_per_turn = 12

const dependents_per_extra_turn = 6

// With `by_load`, a relay gets extra turns for the sensors that depend on it.
pub type Sharing = one_each | by_load
Sharing is Json

// The average wait between one sensor's readings, in seconds.
pub type Interval = Int where 3 <= it <= 40
pub const usual_interval: Interval = 14

// Other modules can't write these fields, so a plan always matches its land. `dependents` says how
// many other sensors' readings pass through each station, and `turns` how many slots it speaks in.
pub type Plan {
  pub readonly land: Land,
  pub readonly sharing: Sharing,
  pub readonly interval: Interval,
  pub readonly tree: Tree,
  pub readonly dependents: List<Size>,
  pub readonly turns: List<Size>,
  pub readonly slots: List<Slot>,
  pub readonly bottleneck: Bottleneck?,
}
  claim @tree.spans(@land)
  claim @tree.picks_nearest(@land)
  claim @dependents.size == @turns.size == @tree.relays.size
  claim every station, count in @dependents { count == @tree.load(station) }
  // The slots hold the tree's links, all of them and no others.
  claim every slot in @slots {
    every link in slot { is_in_tree(@tree, link) }
  }
  claim every from, relay in @tree.relays {
    if relay is some(to) {
      any slot in @slots { slot.has(Link { from, to }) }
    }
  }
  // No two links in the same slot interfere at either receiver.
  claim every slot in @slots { is_clear(@land, slot) and not slot.is_empty() }
  claim is_thrifty(@land, @slots)
  // Each link has just the share of the slots that's due to it.
  claim every from, relay in @tree.relays {
    if relay is some(to) {
      @slots.count(slot => slot.has(Link { from, to })) == @turns[from]
        and @turns[from] == turns_due(@sharing, @dependents[from])
    } else {
      @turns[from] == 0
    }
  }
  claim is_bottleneck(@bottleneck, @dependents, @turns, @slots.size, @interval)

// The 6 is README.md's, and is written out so that a slip in `dependents_per_extra_turn` is caught.
spec fn turns_due(sharing: Sharing, dependents: Int) -> Int {
  match sharing {
    :one_each => 1
    :by_load => 1 + dependents / 6
  }
}

pub spec fn is_in_tree(tree: Tree, link: Link) -> Bool {
  link.from < tree.relays.size and tree.relays[link.from] == link.to
}

pub fn Plan.new(take land: Land, sharing: Sharing, interval: Interval = usual_interval) -> Plan {
  claim result.land == land and result.sharing == sharing and result.interval == interval

  tree = Tree(land)
  dependents = tree.dependents()
  turns: List<Size> = List.filled_by(dependents.size, station => match sharing {
    _ if tree.relays[station] is none => 0
    :one_each => 1
    :by_load => 1 + dependents[station] / dependents_per_extra_turn
  })

  slots = pack(land, links_wanted(tree, dependents, turns))
  bottleneck = find_bottleneck(dependents, turns, slots.size, interval)
  Plan { land, sharing, interval, tree, dependents, turns, slots, bottleneck }
}

// The busiest relays come first, since the air is most crowded around them.
fn links_wanted(tree: Tree, dependents: [Size], turns: [Size]) -> List<Link> {
  require dependents.size == turns.size == tree.relays.size
  claim every link in result { is_in_tree(tree, link) }
  claim every from, relay in tree.relays {
    if relay is some(to) {
      result.count(link => link == Link { from, to }) == turns[from]
    }
  }

  var links = List<Link>()
  for from, relay in tree.relays {
    invariant every link: Link {
      links.count(it => it == link)
        == (if link.from < from and is_in_tree(tree, link) { turns[link.from] } else { 0 })
    }

    to = relay else continue
    links.extend(List.filled(turns[from], Link { from, to }))
  }

  links.sorted_by(link => -dependents[link.from])
}

pub fn Plan.strain_of(self, sensor: Station) -> Strain? {
  require sensor < @land.stations.size
  claim (result is none) == (@tree.relays[sensor] is none)
  claim if result is some(strain) {
    is_strain(strain, @tree.load(sensor), @turns[sensor], @slots.size, @interval)
  }

  if @turns[sensor] == 0 { return none }
  Strain(@dependents[sensor], @turns[sensor], @slots.size, @interval)
}

// The bottleneck, if it can't keep up.
pub fn Plan.overloaded(self) -> Bottleneck? {
  claim if @bottleneck is some(worst) and not is_within(worst.strain, 100) {
    result == worst
  } else {
    result is none
  }

  worst = try @bottleneck
  if worst.strain.is_too_high() { worst } else { none }
}

// The positions in the round of the slots in which this sensor speaks.
pub fn Plan.turns_of(self, sensor: Station) -> List<Size> {
  claim every at: Size {
    result.count(turn => turn == at)
      == Int(at < @slots.size and any link in @slots[at] { link.from == sensor })
  }

  var turns = List<Size>()
  for at, slot in @slots {
    if slot.any(link => link.from == sensor) { turns.push(at) }
  }

  turns
}

// Both have a route, and a slot that held just their two links wouldn't be clear.
spec fn Plan.are_rivals(self, sensor: Station, other: Station) -> Bool {
  sensor != other
    and @tree.relays.get(sensor) is some(some(relay))
    and @tree.relays.get(other) is some(some(others_relay))
    and not is_clear(@land, [
      Link { from: sensor, to: relay },
      Link { from: other, to: others_relay },
    ])
}

// The other sensors whose links clash with this one's, so that they can never share its slot.
pub fn Plan.rivals_of(self, sensor: Station) -> List<Station> {
  require sensor < @land.stations.size
  claim every other: Station {
    result.count(rival => rival == other) == Int(@are_rivals(sensor, other))
  }

  own = Link { from: sensor, to: @tree.relays[sensor] else return [] }
  var rivals = List<Station>()
  for from, relay in @tree.relays {
    invariant every other: Station {
      rivals.count(rival => rival == other) == Int(other < from and @are_rivals(sensor, other))
    }

    if from != sensor and relay is some(to) and own.clashes(Link { from, to }, @land) {
      rivals.push(from)
    }
  }

  rivals
}

// Every sensor that has any path to the base has a turn in the round.
pub proof fn everyone_has_a_turn(plan: Plan, path: [Station]) {
  require is_path_to_base(plan.land, path) and path[0] != land.base
  claim any slot in plan.slots {
    any link in slot { link.from == path[0] }
  }

  tree.finds_every_path(plan.land, plan.tree, path)
}
