// Shows that an update has each card as often as the notes do, by counting the cards in the notes
// that have been given an entry so far.
part of deck

spec fn is_matched_below(matches: Matching, size: Int, to: Int) -> Bool {
  matches.predecessors.get(to) is some(some(from)) and from < size
}

spec fn is_placed(matches: Matching, size: Int, to: Int) -> Bool {
  to < size or matches.predecessors.get(to) is some(some(_))
}

// Counts the copies of a card that succeed one of the first `size` entries.
spec fn copies_matched(matches: Matching, found: [Card], size: Int, card: Card) -> Int {
  range_list(0, found.size)
    .count(to => is_matched_below(matches, size, to) and found.get(to) == card)
}

// Counts the copies of a card that succeed any entry, or are among the first `size` in the notes.
spec fn copies_placed(matches: Matching, found: [Card], size: Int, card: Card) -> Int {
  range_list(0, found.size).count(to => is_placed(matches, size, to) and found.get(to) == card)
}

proof fn next_matched(matches: Matching, found: [Card], at: Int) {
  require matches.predecessors.size == found.size, 0 <= at < matches.successors.size
  claim every card: Card {
    copies_matched(matches, found, at + 1, card)
      == copies_matched(matches, found, at, card)
        + Int(matches.successors[at] is some(successor) and found[successor] == card)
  } by {
    if matches.successors[at] is some(successor) {
      count_differs_at(
        range_list(0, found.size),
        successor,
        to => is_matched_below(matches, at, to) and found.get(to) == card,
        to => is_matched_below(matches, at + 1, to) and found.get(to) == card,
      )
    }
  }
}

proof fn next_placed(matches: Matching, found: [Card], at: Int) {
  require matches.predecessors.size == found.size, 0 <= at < found.size
  claim every card: Card {
    copies_placed(matches, found, at + 1, card)
      == copies_placed(matches, found, at, card)
        + Int(matches.predecessors[at] is none and found[at] == card)
  }
}

// The first count starts at nothing and ends where the second starts, which ends at every copy.
proof fn counts_line_up(matches: Matching, found: [Card]) {
  require matches.predecessors.size == found.size
  claim every card: Card { copies_matched(matches, found, 0, card) == 0 }
  claim every card: Card {
    copies_matched(matches, found, matches.successors.size, card)
      == copies_placed(matches, found, 0, card)
  }

  claim every card: Card {
    copies_placed(matches, found, found.size, card) == found.count(each => each == card)
  }
}
