// Writes the cards to study as a table, for a flashcard program to import.
import csv
import ./deck { Deck }

// Leaves out the retired cards. A card's parents are left out too, since they may show its answer.
pub fn to_csv(deck: Deck) -> Text {
  var writer = csv.Writer.for_programs(',', :lf)
  writer.write_row(["id", "context", "question", "answer", "relearn", "source"])
  for entry in deck.entries {
    if entry.retired { continue }
    card = entry.card
    mark = if entry.relearn { "relearn" } else { "" }
    source = "{card.place.file}:{card.line}"
    writer.write_row(["{entry.id}", card.context, card.question, card.answer, mark, source])
  }

  writer.take_text()
}
