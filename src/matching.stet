// Pairs the items of an earlier list with those of a later one, each at most once.

// A position in the earlier list, and one in the later.
pub data Pair { earlier: Size, later: Size }

pub type Matching {
  pub readonly successors: List<Size?>,    // for each earlier item, the later one that it became
  pub readonly predecessors: List<Size?>,  // for each later item, the earlier one that it was
}
  // The two lists mirror each other, so no item has two partners.
  claim every earlier, successor in @successors {
    if successor is some(later) {
      later < @predecessors.size and @predecessors[later] == earlier
    }
  }
  claim every later, predecessor in @predecessors {
    if predecessor is some(earlier) { earlier < @successors.size and @successors[earlier] == later }
  }

// Says that a matching is for the same lists as an older one, and still has all of its pairs.
pub spec fn Matching.extends(self, older: Matching) -> Bool {
  @successors.size == older.successors.size
    and @predecessors.size == older.predecessors.size
    and every at, successor in older.successors {
      successor is none or @successors[at] == successor
    }
}

pub fn Matching.new(earlier_size: Size, later_size: Size) -> Matching {
  Matching {
    successors: List<Size?>.filled(earlier_size, none),
    predecessors: List<Size?>.filled(later_size, none),
  }
}

// Makes the pair, unless either item has a partner already.
pub fn Matching.offer(edit self, pair: Pair) {
  if @successors[pair.earlier] is none and @predecessors[pair.later] is none {
    @successors[pair.earlier] = pair.later
    @predecessors[pair.later] = pair.earlier
  }
}

pub fn Matching.offer_all(edit self, pairs: [Pair]) {
  claim @extends(old self)

  // No pair is made that wasn't offered.
  claim every earlier, successor in @successors {
    if successor is some(later) and (old self).successors[earlier] is none {
      pairs.has(Pair { earlier, later })
    }
  }

  // Every pair is made, unless something else has taken or asked for one of its items.
  claim every pair in pairs {
    if (old self).is_free(pair) and is_uncontested(pair, pairs) {
      @successors[pair.earlier] == pair.later
    }
  }

  for offered in pairs { @offer(offered) }
}

spec fn Matching.is_free(self, pair: Pair) -> Bool {
  pair.earlier < @successors.size
    and pair.later < @predecessors.size
    and @successors[pair.earlier] is none
    and @predecessors[pair.later] is none
}

spec fn is_uncontested(pair: Pair, pairs: [Pair]) -> Bool {
  every other in pairs {
    (other.earlier == pair.earlier) == (other.later == pair.later)
  }
}

// Says that there's a key at this position, and that it's nowhere else.
pub spec fn is_sole<K: Equal + Exact>(keys: [K?], at: Int) -> Bool {
  0 <= at < keys.size
    and keys[at] is not none
    and every other in 0..keys.size { other == at or keys[other] != keys[at] }
}

spec fn share_sole_key<K: Equal + Exact>(earlier: [K?], later: [K?], from: Int, to: Int) -> Bool {
  is_sole(earlier, from) and is_sole(later, to) and earlier[from] == later[to]
}

// Pairs the items whose key occurs exactly once in each list. One with no key is left out.
pub fn unique_pairs<K: Key + Copy + Owned>(earlier: [K?], later: [K?]) -> List<Pair> {
  claim every pair in result { share_sole_key(earlier, later, pair.earlier, pair.later) }
  claim every from in 0..earlier.size {
    every to in 0..later.size {
      if share_sole_key(earlier, later, from, to) { result.has(Pair { earlier: from, later: to }) }
    }
  }

  in_earlier = sole_positions(earlier)
  in_later = sole_positions(later)
  var pairs = List<Pair>()
  for at, item in later {
    invariant every from in 0..earlier.size {
      every to in 0..at {
        if share_sole_key(earlier, later, from, to) { pairs.has(Pair { earlier: from, later: to }) }
      }
    }

    key = item else continue
    if in_later.get(key) is some(some(_)) and in_earlier.get(key) is some(some(partner)) {
      pairs.push(Pair { earlier: partner, later: at })
    }
  }

  pairs
}

// Maps each key to where it is, or to none if it's in several places.
fn sole_positions<K: Key + Copy + Owned>(keys: [K?]) -> Map<K, Size?> {
  claim every key, position in result {
    if position is some(at) { is_sole(keys, at) and keys[at] == key }
  }

  claim every at, item in keys {
    if item is some(key) and is_sole(keys, at) { result.get(key) == some(some(at)) }
  }

  var positions = Map<K, Size?>()
  for at, item in keys {
    invariant every key, position in positions {
      match position {
        some(sole) => is_sole(keys[..at], sole) and keys[sole] == key
        none => any first in 0..at {
          any second in first + 1..at { keys[first] == key and keys[second] == key }
        }
      }
    }

    invariant every seen in 0..at {
      if keys[seen] is some(key) { positions.has(key) }
    }

    if item is some(key) {
      positions[key] = if positions.has(key) { none } else { at }
    }
  }

  positions
}

// Pairs the first items that share a key, then the second ones, and so on.
pub fn ordered_pairs<K: Key + Copy + Owned>(earlier: [K?], later: [K?]) -> List<Pair> {
  claim every pair in result {
    pair.earlier < earlier.size
      and pair.later < later.size
      and earlier[pair.earlier] is not none
      and earlier[pair.earlier] == later[pair.later]
  }

  pairs_by_turn(List<Size>.filled_by(earlier.size, at => at), earlier, later)
}

// Does the same for just the earlier items at the positions in `turns`, taken in that order.
pub fn pairs_by_turn<K: Key + Copy + Owned>(
  turns: [Size],
  earlier: [K?],
  later: [K?],
) -> List<Pair> {
  claim every pair in result {
    pair.earlier < earlier.size
      and pair.later < later.size
      and earlier[pair.earlier] is not none
      and earlier[pair.earlier] == later[pair.later]
  }

  var waiting = Map<K, List<Size>>(), pairs = List<Pair>()
  for at in reverse turns {
    invariant every key, stack in waiting {
      every partner in stack { partner < earlier.size and earlier[partner] == key }
    }

    if earlier[at] is some(key) { waiting.get_or_insert(key, []).push(at) }
  }

  for at, item in later {
    invariant every key, stack in waiting {
      every partner in stack { partner < earlier.size and earlier[partner] == key }
    }

    if item is some(key) and edit waiting.get(key) is some(stack) and stack.pop() is some(partner) {
      pairs.push(Pair { earlier: partner, later: at })
    }
  }

  pairs
}
