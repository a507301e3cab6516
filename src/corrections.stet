// Corrects an update's wrong guess about which card is which. It needs only the deck.
part of deck

pub table Obstacle | message: Str {
  retired          | "is retired"
  active           | "isn't retired"
  given_up         | "was given up in a join"
  nothing_to_undo  | "has no rewording or join to undo"
}

pub data CantCorrect { id: Int, obstacle: Obstacle }

// Makes the retired `old_id` hold the card of the active `new_id`, which is given up for good.
pub fn Deck.join(edit self, old_id: Int, new_id: Int) {
  kept = @usable_entry(old_id)
  if not kept.retired { fail CantCorrect { id: old_id, obstacle: :active } }
  given_up = @usable_entry(new_id)
  if given_up.retired { fail CantCorrect { id: new_id, obstacle: :retired } }

  @entries[old_id - 1] = Entry {
    ..kept,
    retired: false,
    relearn: kept.relearn or given_up.relearn or kept.card.answer != given_up.card.answer,
    card: given_up.card,
    previous: Previous { relearn: kept.relearn, card: kept.card },
  }

  @entries[new_id - 1] = Entry { ..given_up, retired: true, previous: none, joined: old_id }
}

// Undoes the id's latest step, and returns the new id of the card that it held.
pub fn Deck.split(edit self, id: Int) -> Int {
  entry = @usable_entry(id)
  if entry.retired { fail CantCorrect { id, obstacle: :retired } }
  previous = entry.previous else fail CantCorrect { id, obstacle: :nothing_to_undo }

  new_id = @entries.size + 1
  @entries.push(Entry { id: new_id, retired: false, relearn: false, card: entry.card })
  @entries[id - 1] = Entry {
    ..entry,
    retired: true,
    relearn: previous.relearn,
    card: previous.card,
    previous: none,
  }

  new_id
}

fn Deck.usable_entry(self, id: Int) -> Entry {
  if not (1 <= id <= @entries.size) { fail NoSuchCard { id } }
  if @entries[id - 1].joined is not none { fail CantCorrect { id, obstacle: :given_up } }
  @entries[id - 1]
}
