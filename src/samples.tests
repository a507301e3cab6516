// Helpers for tests that start from notes or from cards.
import ./cards { Card, Drawn, Place }
import ./deck { Deck }
import ./outline
import ./report

pub fn draw(note: Str, file: Str = "cells.md") -> Drawn {
  var drawn = Drawn {}
  drawn.add_note(file, note)
  drawn
}

// Shows each card as its line, its question and its answer.
pub fn sides(drawn: Drawn) -> List<Text> {
  drawn.cards.map(card => "{card.line} {card.question} = {card.answer}")
}

// Shows each block as its line, its ancestors and its text.
pub fn sketch(note: Str) -> List<Text> {
  blocks = outline.parse(note).blocks
  blocks.map(block => {
    var path = copy block.text, parent = block.parent
    while parent is some(at) {
      path = "{blocks[at].text}/{path}"
      parent = blocks[at].parent
    }

    "{block.line} {path}"
  })
}

// The cards of several notes are joined with +.
pub fn cards_in(file: Str, note: Str) -> List<Card> { draw(note, file).cards }

// Runs an update for each version of the notes.
pub fn deck_after(versions: [List<Card>]) -> Deck {
  var deck = Deck()
  for found in versions { deck = deck.updated(found).deck }
  deck
}

pub fn listing(deck: Deck) -> List<Text> {
  deck.entries.map(entry => {
    flags =
      "{if entry.retired { " retired" } else { "" }}{if entry.relearn { " relearn" } else { "" }}"
    joined = entry.joined.map(id => " into {id}") else ""
    "{entry.id} {entry.card.place.file} {entry.card.question}={entry.card.answer}{flags}{joined}"
  })
}

pub fn listing_after(versions: [List<Card>]) -> List<Text> { listing(deck_after(versions)) }

// Runs an update for each version of the notes, and describes the last.
pub fn last_report(versions: [List<Card>]) -> List<Text> {
  before = deck_after(versions[..versions.size - 1])
  report.describe(before, before.updated(versions[versions.size - 1]))
}

// With so few words, cards often collide. The longer ones are alike enough to pass for rewordings.
pub table Phrase | text: Str {
  short          | "yes"
  long           | "the speed of light"
  longer         | "the speed of light in glass"
}

pub type File = a | b
pub data Jotting { file: File, has_heading: Bool, question: Phrase, answer: Phrase }

pub fn card_of(jotting: Jotting) -> Card {
  parents: List<Text> = if jotting.has_heading { ["Heading"] } else { [] }
  Card {
    kind: :question,
    context: "",
    question: jotting.question.text,
    answer: jotting.answer.text,
    place: Place { file: jotting.file.name, parents },
    line: 1,
  }
}

// With so few lines to choose from, the notes often have copies, moves and rewordings.
pub table Line | text: Str {
  top_heading  | "# H"
  subheading   | "## Sub"
  question     | "p :: 1"
  new_answer   | "p :: 2"
  definition   | "p ::: 1"
  same_sides   | "p ::: p"
  phrases      | `The {{1}} comes before {{2}}.`
  swapped      | `The {{2}} comes before {{1}}.`
}

pub type Lines = List<Line> where it.size <= 5

pub fn note_of(lines: [Line]) -> Text { lines.map(line => line.text).join("\n\n") }
