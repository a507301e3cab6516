// Decides which of the deck's cards each card in the notes is.
import ./cards { Card }
import ./deck { Entry }
import ./likeness
import ./matching { Matching, Pair, ordered_pairs, unique_pairs }

// Which of the deck's cards a step looks at.
type Pool = active | retired

// The surest evidence goes first, and each step only sees the cards that are left.
pub fn identify(known: [Entry], found: [Card]) -> Matching {
  var matches = Matching(known.size, found.size)
  matches.offer_all(
    unique_pairs(
      known.map(entry => if entry.retired { none } else { wording(entry.card) }),
      found.map(card => some(wording(card))),
    )
  )

  // Copies of a card are told apart by where they are. A question that's still in its place is
  // taken for corrected before it's taken for a copy that has moved in.
  pair_in_order(edit matches, known, found, :active, card => (wording(card), card.place))
  pair_if_unique(edit matches, known, found, card => (card.question, card.place))
  pair_copies(edit matches, known, found, :active)

  pair_in_order(edit matches, known, found, :retired, card => (wording(card), card.place))
  pair_copies(edit matches, known, found, :retired)

  // A question that no other card asks is the same card, even with a new answer in a new place.
  matches.offer_all(
    unique_pairs<Text>(
      known.map(entry => if entry.retired { none } else { entry.card.question }),
      found.map(card => some(card.question)),
    )
  )

  known_rest = known_left(matches, known, :active, card => copy card)
  found_rest = found_left(matches, found, card => copy card)
  matches.offer_all(likeness.likely_pairs(known_rest, found_rest))
  matches
}

// The kind is left out, so a question that becomes a two-way definition is still the same card.
fn wording(card: Card) -> (Text, Text) { (card.question, card.answer) }

// Pairs cards with the same wording: in a renamed note, then within a note, then anywhere.
fn pair_copies(edit matches: Matching, known: [Entry], found: [Card], pool: Pool) {
  pair_in_order(edit matches, known, found, pool, card => (wording(card), card.place.parents))
  pair_in_order(edit matches, known, found, pool, card => (wording(card), card.place.file))
  pair_in_order(edit matches, known, found, pool, wording)
}

fn pair_in_order<K: Key + Copy + Owned>(
  edit matches: Matching,
  known: [Entry],
  found: [Card],
  pool: Pool,
  key: fn(Card) -> K,
) {
  pairs = ordered_pairs(known_left(matches, known, pool, key), found_left(matches, found, key))
  matches.offer_all(pairs)
}

fn pair_if_unique<K: Key + Copy + Owned>(
  edit matches: Matching,
  known: [Entry],
  found: [Card],
  key: fn(Card) -> K,
) {
  pairs = unique_pairs(known_left(matches, known, :active, key), found_left(matches, found, key))
  matches.offer_all(pairs)
}

// Describes each of the pool's cards that has no partner yet, and has none for the others.
fn known_left<T: Owned>(
  matches: Matching,
  known: [Entry],
  pool: Pool,
  describe: fn(Card) -> T,
) -> List<T?> {
  List<T?>.filled_by(known.size, at => {
    is_left = matches.successors[at] is none and known[at].retired == (pool is :retired)
    if is_left { describe(known[at].card) } else { none }
  })
}

fn found_left<T: Owned>(matches: Matching, found: [Card], describe: fn(Card) -> T) -> List<T?> {
  List<T?>.filled_by(found.size, at => {
    if matches.predecessors[at] is none { describe(found[at]) } else { none }
  })
}
