import ./samples { draw }
import ./writer { Content, Decoy, Piece, Style }

fn Drawn.contexts(self) -> List<Text> { @cards.map(card => copy card.context) }

test "a card borrows the headings and list items above it" {
  expect draw("# Cells\n\n- Organelles\n  -\n    - What makes ATP? :: Mitochondria\n").cards == [
    Card {
      kind: :question,
      context: "Cells > Organelles",
      question: "What makes ATP?",
      answer: "Mitochondria",
      place: Place { file: "cells.md", parents: ["Cells", "Organelles"] },
      line: 5,
    },
  ]
}

test "each card's context hides that card's own answer" {
  note = "# About enzymes\n- enzyme ::: a catalyst\n  - \{\{Enzymes}} lower the \{\{barrier}}"
  expect draw(note).cards.map(card => "{card.context}: {card.question}") == [
    "About enzymes: enzyme",
    "About [...]: a catalyst",
    "About [...] > enzyme: [...] lower the barrier",
    "About enzymes > enzyme: Enzymes lower the [...]",
  ]
}

test "it hides the answer's core too, and the card's wording is kept whole" {
  note = "# Hippocampus and sleep\nDamage to \{\{the hippocampus (both sides)}} causes amnesia."
  expect draw(note).cards.map(card => "{card.context}: {card.question} {card.answer}")
    == ["[...] and sleep: Damage to [...] causes amnesia. the hippocampus (both sides)"]
}

test "a heading may be a card, and isn't its own context" {
  expect draw("# Cells\n## The \{\{Krebs}} cycle\nWhere? :: Matrix").cards.map(card => card.context)
    == ["Cells", "Cells > The Krebs cycle"]
}

test "a card under no level-1 heading borrows its note's name, which isn't part of its place" {
  drawn = draw("p :: 1\n## Methods\nq :: 2\n\n{each("# Top", "Top\n===")}\nr :: 3\n## Sub\ns :: 4")
  expect drawn.contexts() == ["cells", "cells > Methods", "Top", "Top > Sub"]
  expect drawn.cards[1].place == Place { file: "cells.md", parents: ["Methods"] }
}

test "a level-1 heading keeps the name away even if it lends nothing" {
  expect draw("{each("#", "# <!-- to do -->", "# ATP")}\n## Fuel\nWhich? :: ATP").contexts()
    == ["Fuel"]
}

test "a level-1 heading isn't under itself, or under the one before it" {
  expect draw("# p :: 1\nq :: 2\n===\nr :: 3").contexts() == ["cells", "cells", "q"]
}

test "a name is masked as a heading is" {
  note =
    "p :: The Krebs cycle\nq :: yeast [@a]\nr :: Krebs cycle in yeast\n## Rate\ns :: yeast > rate"
  expect draw(note, "Krebs_cycle_in_yeast.md").contexts()
    == ["[...] in yeast", "Krebs cycle in [...]", "", "Rate"]
}

test "a blank name is left out" {
  expect draw("p :: 1\n## Methods\nq :: 2", "_.md").contexts() == ["", "Methods"]
}

test "a title is only read from front matter" {
  top = each("title: No", "---\ntitle: No", "---\n\ntitle: No\n\n---", "---\na: b\n---\ntitle: No")
  expect draw("{top}\n\np :: 1").contexts() == ["cells"]
}

test "a title is masked too, and the file's name doesn't take its place" {
  expect draw("---\ntitle: REM sleep\n---\np :: rem\nq :: REM sleep.").contexts()
    == ["[...] sleep", ""]
}

table Scrap | text: Str {
  space     | " "
  colons    | "::"
  opener    | `{{`
  closer    | `}}`
  dollar    | "$"
  fence     | "```"
  comment   | "<!--"
  backslash | `\`
  link      | "[["
  accented  | "é"
  answer    | "ATP"
}

test "a name makes no cards and no warnings, and never shows the answer" (scraps: List<Scrap>) {
  name = "On " + scraps.map(scrap => scrap.text).join("")
  for drawn in [draw("p :: atp", "{name}.md"), draw("---\ntitle: {name}\n---\np :: atp")] {
    expect drawn.warnings.is_empty() and drawn.cards.size == 1
    shown = drawn.cards[0].context
    expect shown.starts_with("On") and not shown.contains("ATP")
    if not scraps.has(:answer) { expect shown == name.words().list().join(" ") }
  }
}

test "warnings say where the mistake is" {
  expect draw("a\n\nb ::\n\n```\nc :: d").warnings == [
    Warning { file: "cells.md", line: 3, message: marks.Mistake.no_answer.message },
    Warning { file: "cells.md", line: 5, message: unclosed_message },
  ]
}

test "just the cards that were marked are drawn, each once and with its parents" (
  pieces: List<Piece>,
  style: Style,
) {
  written = writer.write("cells.md", "cells", pieces, style)
  expect draw(written.text) == Drawn { cards: written.cards, warnings: written.warnings }
}

fn Drawn.sides(self) -> List<Text> {
  @cards.map(card => "{card.line} {card.question} = {card.answer}")
}

test "a wrapped quotation in a list item is read whole, and code in one makes no cards" {
  note = """
    - > Dose? :: 5 mg,
      > never with alcohol
    - > Spindles last about
      > \{\{one second}} in adults.
    - > ```haskell
      > map :: a -> b
      > ```
    """
  expect draw(note).sides() == [
    "1 > Dose? = 5 mg, never with alcohol",
    "3 > Spindles last about [...] in adults. = one second",
  ]
}

// What a block may be inside, with what begins its first line and each later one.
table Container | opener: Str | margin: Str {
  bullet        | "- "        | "  "
  numbered      | "1. "       | "   "
  ticked        | "* [x] "    | "  "
  quote         | "> "        | "> "
}

type Nesting = List<Container> where it.size <= 4

// Later lines may begin below a checkbox, or past it.
fn nested(nesting: [Container], text: Str, is_past_checkbox: Bool) -> Text {
  opener = nesting.map(container => container.opener).join("")
  margin = nesting
    .map(each => each.margin.pad_end(if is_past_checkbox { each.opener.size } else { 0 }))
    .join("")
  opener + text.replace("\n", "\n{margin}")
}

test "wrapping changes no card, whatever items and quotations it's in" (
  nesting: Nesting,
  content: Content,
  is_past_checkbox: Bool,
) {
  // A hidden phrase on the line below some colons would be the next entry of a glossary.
  if content is :both { return }
  whole = draw(nested(nesting, content.text, is_past_checkbox))
  expect whole.cards.is_empty() == (content is :prose | :not_marks)
  words = content.text.words().list()
  for at in 1..words.size {
    wrapped = "{words[..at].join(" ")}\n{words[at..].join(" ")}"
    expect draw(nested(nesting, wrapped, is_past_checkbox)) == whole
  }
}

test "code and comments make no cards and hide none, whatever they're in" (
  nesting: Nesting,
  decoy: Decoy,
) {
  // Code is indented from its opening fence.
  drawn = draw("{nested(nesting, decoy.text, is_past_checkbox: true)}\n\np :: 1")
  expect drawn.cards.map(card => (card.question, card.context)) == [("p", "cells")]
  expect drawn.warnings.is_empty()
}

test "a formula keeps a > that begins one of its lines" {
  note = "Hamilton's rule? ::\n$$\nrB\n> C\n$$\n\n> Bound? ::\n> $$\n> x\n> > y\n> $$"
  expect draw(note).sides() == ["1 Hamilton's rule? = $$ rB > C $$", "7 Bound? = $$ x > y $$"]
}

// Lines of a formula, most of which would be Markdown anywhere else.
table Step | text: Str {
  plain    | "rB"
  greater  | "> C"
  sign     | ">"
  at_least | ">= C"
  far_more | ">> C"
  negative | "> - C"
  counted  | "> # C"
  minus    | "- C"
  numbered | "1. C"
  absolute | "|C|"
  given    | "A | B"
  ruled    | "--- | ---"
  bar      | "---"
}

test "a formula is kept whole, whatever its lines begin with and whatever it's in" (
  nesting: Nesting,
  steps: List<Step>,
  opens_own_line: Bool,
  closes_own_line: Bool,
) {
  formula = ["$$"] + steps.map(step => step.text)
  before = if opens_own_line { "\n" } else { " " }
  after = if closes_own_line { "\n" } else { " " }
  text = "Rule? ::{before}{formula.join("\n")}{after}$$"
  expect draw(nested(nesting, text, is_past_checkbox: false)).cards.map(card => card.answer)
    == ["{formula.join(" ")} $$"]
}

test "each row of a table is read alone, with or without its outer bars" {
  note = """
    Band | Range
    --- | ---
    Alpha | \{\{8-12 Hz}}
    Theta | \{\{4-8 Hz}}

    | Stage | Wave
    | :-- | --:
    | N2 | \{\{spindle}}
    | N3 | \{\{delta}}

    Bayes gives P(A | B) from
    the prior and \{\{P(B | A)}}.
    """
  expect draw(note).sides() == [
    "3 Alpha | [...] = 8-12 Hz",
    "4 Theta | [...] = 4-8 Hz",
    "8 | N2 | [...] = spindle",
    "9 | N3 | [...] = delta",
    "11 Bayes gives P(A | B) from the prior and [...]. = P(B | A)",
  ]
}

// What a row's first cell holds. Without a bar before them, most look like other Markdown.
table Cell | text: Str {
  word     | "Alpha"
  dash     | "-"
  plus     | "+"
  hash     | "#"
  ordinal  | "1."
  bound    | "> 60"
  price    | "$$"
}

table Rule | text: Str {
  dashes   | "--- | ---"
  short    | "- | -"
  tight    | "-|-"
  aligned  | ":-: | --:"
}

type Bars { has_left: Bool, has_right: Bool }

fn Bars.around(self, cells: Str) -> Text {
  "{if @has_left { "| " } else { "" }}{cells}{if @has_right { " |" } else { "" }}"
}

test "a row's card has that row and nothing else, however its table is written" (
  nesting: Nesting,
  is_below_prose: Bool,
  header: (Bars, Bool),
  rule: (Bars, Rule),
  rows: List<(Bars, Cell)>,
) {
  var lines = List<Text>(), expected = List<Text>()
  if is_below_prose { lines.push("Above :: it") }
  lines.push(header.0.around(if header.1 { "# of trials | Range" } else { "Band | Range" }))
  lines.push(rule.0.around(rule.1.text))
  for at, (bars, cell) in rows {
    lines.push(bars.around("{cell.text} | \{\{x{at}}}"))
    expected.push("{lines.size} {bars.around("{cell.text} | [...]")} = x{at}")
  }

  lines.push("Below\nit :: too")
  expected.push("{lines.size} Below it = too")

  var drawn = draw(nested(nesting, lines.join("\n"), is_past_checkbox: false))
  expect drawn.cards.all(card => card.context.starts_with("cells"))  // No row is a heading.
  if is_below_prose { expect drawn.cards.remove(0).answer == "it" }
  expect drawn.sides() == expected
}
