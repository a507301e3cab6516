// Pairs the items of an earlier list with those of a later one, each at most once.

// A position in the earlier list, and one in the later.
pub data Pair { earlier: Size, later: Size }

pub type Matching {
  pub readonly successors: List<Size?>,    // for each earlier item, the later one that it became
  pub readonly predecessors: List<Size?>,  // for each later item, the earlier one that it was
}
  // The two lists mirror each other, so no item has two partners.
  claim every earlier, successor in @successors {
    if successor is some(later) {
      later < @predecessors.size and @predecessors[later] == earlier
    }
  }
  claim every later, predecessor in @predecessors {
    if predecessor is some(earlier) { earlier < @successors.size and @successors[earlier] == later }
  }

pub fn Matching.new(earlier_size: Size, later_size: Size) -> Matching {
  Matching {
    successors: List<Size?>.filled(earlier_size, none),
    predecessors: List<Size?>.filled(later_size, none),
  }
}

// Makes the pair, unless either item has a partner already.
pub fn Matching.offer(edit self, pair: Pair) {
  if @successors[pair.earlier] is none and @predecessors[pair.later] is none {
    @successors[pair.earlier] = pair.later
    @predecessors[pair.later] = pair.earlier
  }
}

pub fn Matching.offer_all(edit self, pairs: [Pair]) {
  for pair in pairs { @offer(pair) }
}

// Pairs the items whose key occurs exactly once in each list. One with no key is left out.
pub fn unique_pairs<K: Key + Copy + Owned>(earlier: [K?], later: [K?]) -> List<Pair> {
  in_earlier = sole_positions(earlier)
  var pairs = List<Pair>()
  for key, position in sole_positions(later) {
    if position is some(at) and in_earlier.get(key) is some(some(partner)) {
      pairs.push(Pair { earlier: partner, later: at })
    }
  }

  pairs
}

// Maps each key to where it is, or to none if it's in several places.
fn sole_positions<K: Key + Copy + Owned>(keys: [K?]) -> Map<K, Size?> {
  var positions = Map<K, Size?>()
  for at, item in keys {
    if item is some(key) {
      positions[key] = if positions.has(key) { none } else { at }
    }
  }

  positions
}

// Pairs the first items that share a key, then the second ones, and so on.
pub fn ordered_pairs<K: Key + Copy + Owned>(earlier: [K?], later: [K?]) -> List<Pair> {
  var waiting = Map<K, List<Size>>(), pairs = List<Pair>()
  for at, item in reverse earlier {
    if item is some(key) { waiting.get_or_insert(key, []).push(at) }
  }

  for at, item in later {
    if item is some(key) and edit waiting.get(key) is some(stack) and stack.pop() is some(partner) {
      pairs.push(Pair { earlier: partner, later: at })
    }
  }

  pairs
}
