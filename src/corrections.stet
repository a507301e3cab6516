// Corrects an update's wrong guess about which card is which. It needs only the deck.
part of deck

pub table Obstacle | message: Str {
  retired          | "is retired"
  active           | "isn't retired"
  given_up         | "was given up in a join"
  nothing_to_undo  | "has no rewording or join to undo"
}

pub data CantCorrect { id: Int, obstacle: Obstacle }

// Says that there's such an id, and that it's active or, if `is_retired`, retired but not given up.
spec fn has_id(deck: Deck, id: Int, is_retired: Bool) -> Bool {
  any entry in deck.entries {
    entry.id == id and entry.retired == is_retired and entry.joined is none
  }
}

// Says that two decks have the same cards to study, each as many times, whatever their ids and
// marks.
pub spec fn studies_the_same(was: Deck, now: Deck) -> Bool {
  every card: Card { copies_in(now.entries, card) == copies_in(was.entries, card) }
}

// Says that no id has left the deck, and that each one that had been given up still is.
pub spec fn keeps_ids(was: Deck, now: Deck) -> Bool {
  now.entries.size >= was.entries.size and every at, entry in was.entries {
    entry.joined is none
      or (now.entries[at].retired
        and now.entries[at].joined == entry.joined
        and now.entries[at].card == entry.card)
  }
}

spec fn is_join(old_was: Entry, new_was: Entry, old_now: Entry, new_now: Entry) -> Bool {
  not old_now.retired
    and old_now.card == new_was.card
    and old_now.relearn
      == (old_was.relearn or new_was.relearn or old_was.card.answer != new_was.card.answer)
    and old_now.previous == Previous { relearn: old_was.relearn, card: old_was.card }
    and new_now.joined == old_was.id
    and new_now.card == new_was.card
}

spec fn is_split(was: Entry, now: Entry, added: Entry) -> Bool {
  now.retired
    and now.joined is none
    and was.previous == Previous { relearn: now.relearn, card: now.card }
    and now.previous is none
    and not added.retired
    and not added.relearn
    and added.card == was.card
    and added.previous is none
}

// Makes the retired `old_id` hold the card of the active `new_id`, which is given up for good.
pub fn Deck.join(edit self, old_id: Int, new_id: Int) {
  claim succeeds
    == (has_id(old self, old_id, is_retired: true) and has_id(old self, new_id, is_retired: false))
  claim if fails { self == old self }
  claim studies_the_same(old self, self)

  // No other id changes.
  claim @entries.size == old @entries.size and every at, was in old @entries {
    was.id == old_id or was.id == new_id or @entries[at] == was
  }

  claim if succeeds {
    is_join(
      old @entries[old_id - 1],
      old @entries[new_id - 1],
      @entries[old_id - 1],
      @entries[new_id - 1],
    )
  }

  kept = @usable_entry(old_id)
  if not kept.retired { fail CantCorrect { id: old_id, obstacle: :active } }
  given_up = @usable_entry(new_id)
  if given_up.retired { fail CantCorrect { id: new_id, obstacle: :retired } }

  @entries[old_id - 1] = Entry {
    ..kept,
    retired: false,
    relearn: kept.relearn or given_up.relearn or kept.card.answer != given_up.card.answer,
    card: given_up.card,
    previous: Previous { relearn: kept.relearn, card: kept.card },
  }

  @entries[new_id - 1] = Entry { ..given_up, retired: true, previous: none, joined: old_id }
}

// Undoes the id's latest step, and returns the new id of the card that it held.
pub fn Deck.split(edit self, id: Int) -> Int {
  claim succeeds
    == (has_id(old self, id, is_retired: false) and old @entries[id - 1].previous is not none)
  claim if fails { self == old self }
  claim studies_the_same(old self, self)

  // No other id changes.
  claim every at, was in old @entries { was.id == id or @entries[at] == was }

  claim if succeeds {
    result == old @entries.size + 1
      and @entries.size == result
      and is_split(old @entries[id - 1], @entries[id - 1], @entries[result - 1])
  }

  entry = @usable_entry(id)
  if entry.retired { fail CantCorrect { id, obstacle: :retired } }
  previous = entry.previous else fail CantCorrect { id, obstacle: :nothing_to_undo }

  new_id = @entries.size + 1
  @entries.push(Entry { id: new_id, retired: false, relearn: false, card: entry.card })
  @entries[id - 1] = Entry {
    ..entry,
    retired: true,
    relearn: previous.relearn,
    card: previous.card,
    previous: none,
  }

  new_id
}

fn Deck.usable_entry(self, id: Int) -> Entry {
  if not (1 <= id <= @entries.size) { fail NoSuchCard { id } }
  if @entries[id - 1].joined is not none { fail CantCorrect { id, obstacle: :given_up } }
  @entries[id - 1]
}
