// Helpers for tests that start from notes.
import ./cards { Card, Drawn }

// Draws the cards from several notes, written as "a.md|its text|b.md|its text".
pub fn draw(notes: Str) -> List<Card> {
  var drawn = Drawn {}
  for note in notes.split('|').list().chunks(2) {
    if note is [file, text] { drawn.add_note(file, text) }
  }

  drawn.cards
}
