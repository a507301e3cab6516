import ./writer { Piece, Style }

fn draw(note: Str) -> Drawn {
  var drawn = Drawn {}
  drawn.add_note("cells.md", note)
  drawn
}

test "a card borrows the headings and list items above it" {
  expect draw("# Cells\n\n- Organelles\n  -\n    - What makes ATP? :: Mitochondria\n").cards == [
    Card {
      kind: :question,
      context: "Cells > Organelles",
      question: "What makes ATP?",
      answer: "Mitochondria",
      place: Place { file: "cells.md", parents: ["Cells", "Organelles"] },
      line: 5,
    },
  ]
}

test "each card's context hides that card's own answer" {
  note = "# About enzymes\n- enzyme ::: a catalyst\n  - \{\{Enzymes}} lower the \{\{barrier}}"
  expect draw(note).cards.map(card => "{card.context}: {card.question}") == [
    "About enzymes: enzyme",
    "About [...]: a catalyst",
    "About [...] > enzyme: [...] lower the barrier",
    "About enzymes > enzyme: Enzymes lower the [...]",
  ]
}

test "it hides the answer's core too, and the card's wording is kept whole" {
  note = "# Hippocampus and sleep\nDamage to \{\{the hippocampus (both sides)}} causes amnesia."
  expect draw(note).cards.map(card => "{card.context}: {card.question} {card.answer}")
    == ["[...] and sleep: Damage to [...] causes amnesia. the hippocampus (both sides)"]
}

test "a heading may be a card, and isn't its own context" {
  expect draw("# Cells\n## The \{\{Krebs}} cycle\nWhere? :: Matrix").cards.map(card => card.context)
    == ["Cells", "Cells > The Krebs cycle"]
}

test "warnings say where the mistake is" {
  expect draw("a\n\nb ::\n\n```\nc :: d").warnings == [
    Warning { file: "cells.md", line: 3, message: marks.Mistake.no_answer.message },
    Warning { file: "cells.md", line: 5, message: unclosed_message },
  ]
}

test "just the cards that were marked are drawn, each once and with its parents" (
  pieces: List<Piece>,
  style: Style,
) {
  written = writer.write("cells.md", pieces, style)
  expect draw(written.text) == Drawn { cards: written.cards, warnings: written.warnings }
}
