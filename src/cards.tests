import ./samples { draw }
import ./writer { Piece, Style }

fn Drawn.contexts(self) -> List<Text> { @cards.map(card => copy card.context) }

test "a card borrows the headings and list items above it" {
  expect draw("# Cells\n\n- Organelles\n  -\n    - What makes ATP? :: Mitochondria\n").cards == [
    Card {
      kind: :question,
      context: "Cells > Organelles",
      question: "What makes ATP?",
      answer: "Mitochondria",
      place: Place { file: "cells.md", parents: ["Cells", "Organelles"] },
      line: 5,
    },
  ]
}

test "each card's context hides that card's own answer" {
  note = "# About enzymes\n- enzyme ::: a catalyst\n  - \{\{Enzymes}} lower the \{\{barrier}}"
  expect draw(note).cards.map(card => "{card.context}: {card.question}") == [
    "About enzymes: enzyme",
    "About [...]: a catalyst",
    "About [...] > enzyme: [...] lower the barrier",
    "About enzymes > enzyme: Enzymes lower the [...]",
  ]
}

test "a card's context hides its answer's core, and its wording is kept whole" {
  note = "# Hippocampus and sleep\nDamage to \{\{the hippocampus (both sides)}} causes amnesia."
  expect draw(note).cards.map(card => "{card.context}: {card.question} {card.answer}")
    == ["[...] and sleep: Damage to [...] causes amnesia. the hippocampus (both sides)"]
}

test "a heading may be a card, and isn't its own context" {
  expect draw("# Cells\n## The \{\{Krebs}} cycle\nWhere? :: Matrix").cards.map(card => card.context)
    == ["Cells", "Cells > The Krebs cycle"]
}

test "a card under no level-1 heading borrows its note's name, which isn't part of its place" {
  drawn = draw("p :: 1\n## Methods\nq :: 2\n\n{each("# Top", "Top\n===")}\nr :: 3\n## Sub\ns :: 4")
  expect drawn.contexts() == ["cells", "cells > Methods", "Top", "Top > Sub"]
  expect drawn.cards[1].place == Place { file: "cells.md", parents: ["Methods"] }
}

test "a level-1 heading keeps the name away even if it lends nothing" {
  expect draw("{each("#", "# <!-- to do -->", "# ATP")}\n## Fuel\nWhich? :: ATP").contexts()
    == ["Fuel"]
}

test "a level-1 heading isn't under itself, or under the one before it" {
  expect draw("# p :: 1\nq :: 2\n===\nr :: 3").contexts() == ["cells", "cells", "q"]
}

test "a name is masked as a heading is" {
  note =
    "p :: The Krebs cycle\nq :: yeast [@a]\nr :: Krebs cycle in yeast\n## Rate\ns :: yeast > rate"
  expect draw(note, "Krebs_cycle_in_yeast.md").contexts()
    == ["[...] in yeast", "Krebs cycle in [...]", "", "Rate"]
}

test "a blank name is left out" {
  expect draw("p :: 1\n## Methods\nq :: 2", "_.md").contexts() == ["", "Methods"]
}

test "a title is only read from front matter" {
  top = each("title: No", "---\ntitle: No", "---\n\ntitle: No\n\n---", "---\na: b\n---\ntitle: No")
  expect draw("{top}\n\np :: 1").contexts() == ["cells"]
}

test "a note's title is masked, and the file's name doesn't take its place" {
  expect draw("---\ntitle: REM sleep\n---\np :: rem\nq :: REM sleep.").contexts()
    == ["[...] sleep", ""]
}

table Scrap | text: Str {
  space     | " "
  colons    | "::"
  opener    | `{{`
  closer    | `}}`
  dollar    | "$"
  fence     | "```"
  comment   | "<!--"
  backslash | `\`
  link      | "[["
  accented  | "é"
  answer    | "ATP"
}

test "a name makes no cards and no warnings, and never shows the answer" (scraps: List<Scrap>) {
  name = "On " + scraps.map(scrap => scrap.text).join("")
  for drawn in [draw("p :: atp", "{name}.md"), draw("---\ntitle: {name}\n---\np :: atp")] {
    expect drawn.warnings.is_empty() and drawn.cards.size == 1
    shown = drawn.cards[0].context
    expect shown.starts_with("On") and not shown.contains("ATP")
    if not scraps.has(:answer) { expect shown == name.words().list().join(" ") }
  }
}

test "warnings say where the mistake is" {
  expect draw("a\n\nb ::\n\n```\nc :: d").warnings == [
    Warning { file: "cells.md", line: 3, message: marks.Mistake.no_answer.message },
    Warning { file: "cells.md", line: 5, message: unclosed_message },
  ]
}

test "just the cards that were marked are drawn, each once and with its parents" (
  pieces: List<Piece>,
  style: Style,
) {
  written = writer.write("cells.md", "cells", pieces, style)
  expect draw(written.text) == Drawn { cards: written.cards, warnings: written.warnings }
}
