// Packs links into time slots, so that those which share a slot don't interfere.
import ./land { Land, Station }

must only panic explicitly

pub data Link { from: Station, to: Station }

// The links that are used at the same moment.
pub type Slot = List<Link>

pub fn Link.is_on(self, land: Land) -> Bool {
  @from < land.stations.size and @to < land.stations.size
}

// A radio does one thing at a time, and can't listen through someone else's noise.
pub fn Link.clashes(self, other: Link, land: Land) -> Bool {
  proved require @is_on(land) and other.is_on(land)

  @from == other.from
    or @from == other.to
    or @to == other.from
    or @to == other.to
    or land.disturbs(@from, other.to)
    or land.disturbs(other.from, @to)
}

// The rule as a receiver would put it: "I'm not speaking, and neither is anyone that I can hear,
// apart from my own sender, who is speaking only to me."
pub spec fn is_clear(land: Land, slot: [Link]) -> Bool {
  every i, mine in slot {
    every j, other in slot {
      i == j
        or (other.from != mine.to
          and not land.disturbs(other.from, mine.to)
          and other.from != mine.from
          and other.to != mine.to)
    }
  }
}

// Two links are only kept apart if one would really spoil the other.
pub proof fn clashes_are_real(land: Land, one: Link, other: Link) {
  require one.is_on(land) and other.is_on(land)
  claim one.clashes(other, land) == not is_clear(land, [one, other])
}

// Distant pairs speak together: the link that opened a slot would have clashed in any earlier one.
pub spec fn is_thrifty(land: Land, slots: [Slot]) -> Bool {
  every later in 0..slots.size {
    every earlier in 0..later {
      slots[earlier].any(link => link.clashes(slots[later][0], land))
    }
  }
}

// A link that's asked for twice gets two slots. The round is shortest if the links that are hardest
// to fit come first.
pub fn pack(land: Land, wanted: [Link]) -> List<Slot> {
  proved require every link in wanted { link.is_on(land) }
  claim every slot in result { is_clear(land, slot) and not slot.is_empty() }
  claim is_thrifty(land, result)
  claim every link: Link {
    result.count(slot => slot.has(link)) == wanted.count(it => it == link)
  }

  var slots = List<Slot>()
  for link in wanted {
    if emptiest_fit(land, slots, link) is some(at) {
      slots[at].push(link)
    } else {
      slots.push([link])
    }
  }

  slots
}

// Choosing the emptiest slot spreads the talk evenly over the round.
fn emptiest_fit(land: Land, slots: [Slot], newcomer: Link) -> Size? {
  proved require newcomer.is_on(land) and every slot in slots {
    every link in slot { link.is_on(land) }
  }

  claim if result is some(at) {
    at < slots.size and not slots[at].any(link => link.clashes(newcomer, land))
  } else {
    // The round only grows when every slot has a link that's in the way.
    every slot in slots { slot.any(link => link.clashes(newcomer, land)) }
  }

  var emptiest: Size? = none
  for at, slot in slots {
    if emptiest is some(best) and slots[best].size <= slot.size { continue }
    if not slot.any(link => link.clashes(newcomer, land)) { emptiest = at }
  }

  emptiest
}
