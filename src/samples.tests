// Helpers for tests that start from notes or from cards.
import ./cards { Card, Drawn, Place }
import ./deck { Deck }

// Draws the cards from several notes, written as "a.md|its text|b.md|its text".
pub fn draw(notes: Str) -> List<Card> {
  var drawn = Drawn {}
  for note in notes.split('|').list().chunks(2) {
    if note is [file, text] { drawn.add_note(file, text) }
  }

  drawn.cards
}

// Runs an update for each version of the notes.
pub fn deck_after(versions: [Str]) -> Deck {
  var deck = Deck()
  for notes in versions { deck = deck.updated(draw(notes)).deck }
  deck
}

pub fn listing(deck: Deck) -> List<Text> {
  deck.entries.map(entry => {
    flags =
      "{if entry.retired { " retired" } else { "" }}{if entry.relearn { " relearn" } else { "" }}"
    joined = entry.joined.map(id => " into {id}") else ""
    "{entry.id} {entry.card.place.file} {entry.card.question}={entry.card.answer}{flags}{joined}"
  })
}

// With so few words, cards often collide. The longer ones are alike enough to pass for rewordings.
pub table Phrase | text: Str {
  short          | "yes"
  long           | "the speed of light"
  longer         | "the speed of light in glass"
}

pub type File = a | b
pub data Jotting { file: File, has_heading: Bool, question: Phrase, answer: Phrase }

pub fn card_of(jotting: Jotting) -> Card {
  parents: List<Text> = if jotting.has_heading { ["Heading"] } else { [] }
  Card {
    kind: :question,
    context: "",
    question: jotting.question.text,
    answer: jotting.answer.text,
    place: Place { file: jotting.file.name, parents },
    line: 1,
  }
}
