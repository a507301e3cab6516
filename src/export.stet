// Writes the cards as a table, for a flashcard program to import.
import csv
import ./cards { Card }
import ./deck { Deck }

// Leaves out the retired cards. A card's parents are left out too, since they may show its answer.
pub fn to_csv(deck: Deck) -> Text {
  var writer = csv.Writer.for_programs(',', :lf)
  writer.write_row(["id", "context", "question", "answer", "relearn", "source"])
  for entry in deck.entries {
    if entry.retired { continue }
    card = entry.card
    mark = if entry.relearn { "relearn" } else { "" }
    writer.write_row(["{entry.id}", card.context, card.question, card.answer, mark, source(card)])
  }

  writer.take_text()
}

// Lists the ids that are no longer studied, including those that have been given up.
pub fn retired_to_csv(deck: Deck) -> Text {
  var writer = csv.Writer.for_programs(',', :lf)
  writer.write_row(["id", "question", "answer", "source", "joined"])
  for entry in deck.entries {
    if not entry.retired { continue }
    card = entry.card
    joined = entry.joined.map(id => "{id}") else ""
    writer.write_row(["{entry.id}", card.question, card.answer, source(card), joined])
  }

  writer.take_text()
}

fn source(card: Card) -> Text { "{card.place.file}:{card.line}" }
