// Corrects an update's wrong guess about which card is which. It needs only the deck.
part of deck

pub table Obstacle | message: Str {
  retired          | "is retired"
  nothing_to_undo  | "has no rewording or join to undo"
}

pub data CantCorrect { id: Int, obstacle: Obstacle }

// Undoes the id's latest step, and returns the new id of the card that it held.
pub fn Deck.split(edit self, id: Int) -> Int {
  entry = @entry_of(id)
  if entry.retired { fail CantCorrect { id, obstacle: :retired } }
  previous = entry.previous else fail CantCorrect { id, obstacle: :nothing_to_undo }

  new_id = @entries.size + 1
  @entries.push(Entry { id: new_id, retired: false, relearn: false, card: entry.card })
  @entries[id - 1] = Entry {
    ..entry,
    retired: true,
    relearn: previous.relearn,
    card: previous.card,
    previous: none,
  }

  new_id
}

fn Deck.entry_of(self, id: Int) -> Entry {
  if not (1 <= id <= @entries.size) { fail NoSuchCard { id } }
  @entries[id - 1]
}
