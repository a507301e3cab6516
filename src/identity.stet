// Decides which of the deck's cards each card in the notes is.
import ./cards { Card }
import ./deck { Entry }
import ./likeness
import ./matching { Matching, Pair, ordered_pairs, pairs_by_turn, unique_pairs }

// Which of the deck's cards a step looks at.
type Pool = active | retired

// An id that has been given up is in neither, so nothing restores it.
fn Pool.has(self, entry: Entry) -> Bool {
  entry.retired == (self is :retired) and entry.joined is none
}

pub spec fn same_wording(a: Card, b: Card) -> Bool {
  a.question == b.question and a.answer == b.answer
}

// Says that known[from] is active and is worded like found[to], and that no other active card and
// no other card in the notes is worded like them.
pub spec fn is_unchanged_and_unique(known: [Entry], from: Int, found: [Card], to: Int) -> Bool {
  0 <= from < known.size
    and 0 <= to < found.size
    and not known[from].retired
    and same_wording(known[from].card, found[to])
    and (every at, entry in known {
      at == from or entry.retired or not same_wording(entry.card, found[to])
    })
    and (every at, card in found { at == to or not same_wording(card, found[to]) })
}

// Says that a card in the notes has grounds to take over an entry's id.
pub spec fn may_succeed(entry: Entry, card: Card) -> Bool {
  if entry.retired {
    return entry.joined is none and same_wording(entry.card, card)
  }

  entry.card.question == card.question
    or (entry.card.place == card.place and entry.card.bare_question() == card.bare_question())
    or likeness.are_alike(entry.card, card)
}

spec fn is_well_founded(matches: Matching, known: [Entry], found: [Card]) -> Bool {
  matches.successors.size == known.size
    and matches.predecessors.size == found.size
    and every from, successor in matches.successors {
      if successor is some(to) { may_succeed(known[from], found[to]) }
    }
}

// The surest evidence goes first, and each step only sees the cards that are left.
pub fn identify(known: [Entry], found: [Card]) -> Matching {
  claim result.successors.size == known.size and result.predecessors.size == found.size
  claim is_well_founded(result, known, found)
  claim every from in 0..known.size {
    every to in 0..found.size {
      if is_unchanged_and_unique(known, from, found, to) { result.successors[from] == to }
    }
  }

  var matches = Matching(known.size, found.size)
  matches.offer_all(
    unique_pairs(
      known.map(entry => if entry.retired { none } else { wording(entry.card) }),
      found.map(card => some(wording(card))),
    )
  )

  pair_the_rest(edit matches, known, found)
  matches
}

fn pair_the_rest(edit matches: Matching, known: [Entry], found: [Card]) {
  claim matches.extends(old matches)
  claim if is_well_founded(old matches, known, found) { is_well_founded(matches, known, found) }

  // Copies of a card are told apart by where they are. A question that's still in its place, as it
  // was or only tidied, is taken for corrected before it's taken for a copy that has moved in.
  pair_in_place(edit matches, known, found)
  pair_if_unique(edit matches, known, found, card => (card.question, card.place))
  pair_if_unique(edit matches, known, found, card => (card.bare_question(), card.place))
  pair_copies(edit matches, known, found, :active)

  pair_in_order(edit matches, known, found, :retired, card => card.place)
  pair_copies(edit matches, known, found, :retired)

  // A question that no other card asks is the same card, even with a new answer in a new place.
  matches.offer_all(
    unique_pairs<Text>(
      known.map(entry => if entry.retired { none } else { entry.card.question }),
      found.map(card => some(card.question)),
    )
  )

  known_rest = known_left(matches, known, :active, card => copy card)
  found_rest = found_left(matches, found, card => copy card)
  matches.offer_all(likeness.likely_pairs(known_rest, found_rest))
}

// The kind is left out, so a question that becomes a two-way definition is still the same card.
fn wording(card: Card) -> (Text, Text) { (card.question, card.answer) }

// Pairs active cards that have kept their wording and their place. If copies were deleted, the
// oldest ids stay. Those go in the order written, which after a correction isn't the order of ids.
fn pair_in_place(edit matches: Matching, known: [Entry], found: [Card]) {
  claim matches.extends(old matches)
  claim if is_well_founded(old matches, known, found) { is_well_founded(matches, known, found) }

  earlier = known_left(matches, known, :active, card => (wording(card), card.place))
  later = found_left(matches, found, card => (wording(card), card.place))
  var staying = ordered_pairs(earlier, later).map(pair => pair.earlier)
  staying.sort_by(at => (known[at].card.line, Int(known[at].card.kind)))
  matches.offer_all(pairs_by_turn(staying, earlier, later))
}

// Pairs cards with the same wording: in a note that has moved to another folder, then in a renamed
// note, then within a note, then anywhere.
//
// Every copy gets a partner in the end, so nearness only settles which. Even a weak sign will do
// for that, such as that neither has any parents, and within a note their order is the last resort.
fn pair_copies(edit matches: Matching, known: [Entry], found: [Card], pool: Pool) {
  claim matches.extends(old matches)
  claim if is_well_founded(old matches, known, found) { is_well_founded(matches, known, found) }

  deepest = found.map(card => card.place.depth()).max() else 0
  for names in reverse 1..=deepest {
    pair_in_order(edit matches, known, found, pool, card => card.place.ending(names))
  }

  pair_in_order(edit matches, known, found, pool, card => card.place.parents)
  pair_in_order(edit matches, known, found, pool, card => card.place.file)
  pair_in_order(edit matches, known, found, pool, _ => true)
}

// Pairs cards that have the same wording, and that agree on `detail` too.
fn pair_in_order<K: Key + Copy + Owned>(
  edit matches: Matching,
  known: [Entry],
  found: [Card],
  pool: Pool,
  detail: fn(Card) -> K,
) {
  claim matches.extends(old matches)
  claim if is_well_founded(old matches, known, found) { is_well_founded(matches, known, found) }

  earlier = known_left(matches, known, pool, card => (wording(card), detail(card)))
  later = found_left(matches, found, card => (wording(card), detail(card)))
  matches.offer_all(ordered_pairs(earlier, later))
}

fn pair_if_unique<K: Key + Copy + Owned>(
  edit matches: Matching,
  known: [Entry],
  found: [Card],
  key: fn(Card) -> K,
) {
  pairs = unique_pairs(known_left(matches, known, :active, key), found_left(matches, found, key))
  matches.offer_all(pairs)
}

// Describes each of the pool's cards that has no partner yet, and has none for the others.
fn known_left<T: Owned>(
  matches: Matching,
  known: [Entry],
  pool: Pool,
  describe: fn(Card) -> T,
) -> List<T?> {
  List<T?>.filled_by(known.size, at => {
    is_left = matches.successors[at] is none and pool.has(known[at])
    if is_left { describe(known[at].card) } else { none }
  })
}

fn found_left<T: Owned>(matches: Matching, found: [Card], describe: fn(Card) -> T) -> List<T?> {
  List<T?>.filled_by(found.size, at => {
    if matches.predecessors[at] is none { describe(found[at]) } else { none }
  })
}
