// A plan for one arrangement of the land: its relay tree, and the round of slots that repeats.
import json { Json }
import ./land { Land, Station }
import ./pace { Interval, usual_interval }
import ./slots { Link, Slot, is_clear, is_thrifty, pack }
import ./strain {
  Bottleneck, Strain, find_bottleneck, is_bottleneck, is_higher, is_strain, is_within,
}
import ./tree { Tree, is_path_to_base }

part as_needed, questions

must only panic explicitly

const dependents_per_extra_turn = 6

// With `by_load`, a relay gets extra turns for the sensors that depend on it. With `as_needed`, it
// gets them where they help to bring the strain down to the aim.
pub type Sharing = one_each | by_load | as_needed
Sharing is Json

// Other modules can't write these fields, so a plan always matches its land. `dependents` says how
// many other sensors' readings pass through each station, and `turn_counts` how many slots it
// speaks in.
pub type Plan {
  pub readonly land: Land,
  pub readonly sharing: Sharing,
  pub readonly interval: Interval,
  pub readonly tree: Tree,
  pub readonly dependents: List<Size>,
  pub readonly turn_counts: List<Size>,
  pub readonly slots: List<Slot>,
  pub readonly bottleneck: Bottleneck?,
}
  claim @tree.spans(@land)
  claim @tree.picks_nearest(@land)
  claim @dependents.size == @turn_counts.size == @tree.relays.size
  claim every station, count in @dependents { count == @tree.load(station) }
  // The slots hold the tree's links, all of them and no others.
  claim every slot in @slots {
    every link in slot { is_in_tree(@tree, link) }
  }
  claim every from, relay in @tree.relays {
    if relay is some(to) {
      any slot in @slots { slot.has(Link { from, to }) }
    }
  }
  // No two links in the same slot interfere at either receiver.
  claim every slot in @slots { is_clear(@land, slot) and not slot.is_empty() }
  claim is_thrifty(@land, @slots)
  // Each link has just the share of the slots that's due to it.
  claim every from, relay in @tree.relays {
    if relay is some(to) {
      @slots.count(slot => slot.has(Link { from, to })) == @turn_counts[from]
        and is_due(@turn_counts[from], @sharing, @dependents[from])
    } else {
      @turn_counts[from] == 0
    }
  }
  claim is_bottleneck(@bottleneck, @dependents, @turn_counts, @slots.size, @interval)

// The 6 is README.md's, and is written out so that a slip in `dependents_per_extra_turn` is caught.
spec fn is_due(turn_count: Int, sharing: Sharing, dependents: Int) -> Bool {
  match sharing {
    :one_each => turn_count == 1
    :by_load => turn_count == 1 + dependents / 6
    :as_needed => turn_count >= 1
  }
}

pub spec fn is_in_tree(tree: Tree, link: Link) -> Bool {
  link.from < tree.relays.size and tree.relays[link.from] == link.to
}

pub fn Plan.new(take land: Land, sharing: Sharing, interval: Interval = usual_interval) -> Plan {
  claim result.land == land and result.sharing == sharing and result.interval == interval

  tree = Tree(land)
  if sharing == :as_needed {
    plan_as_needed(land, tree, interval)
  } else {
    by_rule(land, tree, sharing, interval)
  }
}

// The plan for a sharing in which each sensor's turns follow from its dependents.
fn by_rule(land: Land, tree: Tree, sharing: Sharing, interval: Interval) -> Plan {
  proved require tree.spans(land) and tree.picks_nearest(land)
  claim result.land == land and result.sharing == sharing and result.interval == interval

  dependents = tree.dependents()
  turn_counts: List<Size> = List.filled_by(dependents.size, station => match sharing {
    _ if tree.relays[station] is none => 0
    :by_load => 1 + dependents[station] / dependents_per_extra_turn
    else => 1
  })

  slots = pack_turns(land, tree, dependents, turn_counts)
  bottleneck = find_bottleneck(dependents, turn_counts, slots.size, interval)
  Plan { land, sharing, interval, tree, dependents, turn_counts, slots, bottleneck }
}

fn pack_turns(land: Land, tree: Tree, dependents: [Size], turn_counts: [Size]) -> List<Slot> {
  proved require dependents.size == turn_counts.size == tree.relays.size == land.stations.size
  claim every slot in result { is_clear(land, slot) and not slot.is_empty() }
  claim is_thrifty(land, result)
  claim every slot in result {
    every link in slot { is_in_tree(tree, link) }
  }

  claim every from, relay in tree.relays {
    if relay is some(to) {
      result.count(slot => slot.has(Link { from, to })) == turn_counts[from]
    }
  }

  pack(land, links_wanted(tree, dependents, turn_counts))
}

// The busiest relays come first, since the air is most crowded around them.
fn links_wanted(tree: Tree, dependents: [Size], turn_counts: [Size]) -> List<Link> {
  require dependents.size == turn_counts.size == tree.relays.size
  claim every link in result { is_in_tree(tree, link) }
  claim every from, relay in tree.relays {
    if relay is some(to) {
      result.count(link => link == Link { from, to }) == turn_counts[from]
    }
  }

  var links = List<Link>()
  for from, relay in tree.relays {
    invariant every link: Link {
      links.count(it => it == link)
        == (if link.from < from and is_in_tree(tree, link) { turn_counts[link.from] } else { 0 })
    }

    to = relay else continue
    links.extend(List.filled(turn_counts[from], Link { from, to }))
  }

  links.sorted_by(link => -dependents[link.from])
}

// Every sensor that has any path to the base has a turn in the round.
pub proof fn everyone_has_a_turn(plan: Plan, path: [Station]) {
  require is_path_to_base(plan.land, path) and path[0] != land.base
  claim any slot in plan.slots {
    any link in slot { link.from == path[0] }
  }

  tree.finds_every_path(plan.land, plan.tree, path)
}
