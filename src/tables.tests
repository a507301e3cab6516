import ./samples { draw, sides, sketch }
import ./writer { Nesting, nested }

test "each row of a table is read alone, with or without its outer bars" {
  note = """
    Band | Range
    --- | ---
    Alpha | \{\{8-12 Hz}}
    Theta | \{\{4-8 Hz}}

    | Stage | Wave
    | :-- | --:
    | N2 | \{\{spindle}}
    | N3 | \{\{delta}}

    Bayes gives P(A | B) from
    the prior and \{\{P(B | A)}}.
    """
  expect sides(draw(note)) == [
    "3 Alpha | [...] = 8-12 Hz",
    "4 Theta | [...] = 4-8 Hz",
    "8 | N2 | [...] = spindle",
    "9 | N3 | [...] = delta",
    "11 Bayes gives P(A | B) from the prior and [...]. = P(B | A)",
  ]
}

const top = "a | b\n--- | ---"

test "a table ends at a line with no bar, or at one that begins another block" {
  expect sketch("{top}\nc\nd | e")[2..] == ["3 c\nd | e"]
  expect sketch("{top}\n\nc | d\ne | f")[2..] == ["4 c | d\ne | f"]
  expect sketch("{top}\nc | d\n---\ne")[2..] == ["3 c | d", "5 e"]
  expect sketch("{top}\n# c | d\ne")[2..] == ["3 c | d", "4 c | d/e"]
  expect sketch("{top}\n- c | d\n  e | f")[2..] == ["3 c | d\ne | f"]
  expect sketch("{top}\n<!-- c | d\ne | f -->\ng")[2..] == ["5 g"]
  expect sketch("> a | b\n> -|-\nc | d\ne | f")[2..] == ["3 c | d\ne | f"]
}

test "a table may begin an item, and ends with it" {
  expect sketch("- a | b\n  -|-\n  c | d\n- | e |")
    == ["1 a | b", "2 a | b/-|-", "3 a | b/c | d", "4 | e |"]
}

test "lines with bars make no table without a header and a row of dashes below it" {
  expect sketch("a | b\nc | d") == ["1 a | b\nc | d"]
  expect sketch("a\n-|-\nc | d") == ["1 a\n-|-\nc | d"]
  expect sketch("a | b\n: | :\nc | d") == ["1 a | b\n: | :\nc | d"]
  expect sketch("a | b\n---\nc | d") == ["1 a | b", "3 a | b/c | d"]
  expect sketch("a | b\n> -|-\n> c | d") == ["1 a | b", "2 -|-\nc | d"]
  expect sketch("<!-- {top}\nc | d -->\ne") == ["4 e"]
}

// What a row's first cell holds. Without a bar before them, most look like other Markdown.
table Cell | text: Str {
  word     | "Alpha"
  dash     | "-"
  plus     | "+"
  hash     | "#"
  ordinal  | "1."
  bound    | "> 60"
  price    | "$$"
}

table Rule | text: Str {
  dashes   | "--- | ---"
  short    | "- | -"
  tight    | "-|-"
  aligned  | ":-: | --:"
}

type Bars { has_left: Bool, has_right: Bool }

fn Bars.around(self, cells: Str) -> Text {
  "{if @has_left { "| " } else { "" }}{cells}{if @has_right { " |" } else { "" }}"
}

test "a row's card has that row and nothing else, however its table is written" (
  nesting: Nesting,
  is_below_prose: Bool,
  header: (Bars, Bool),
  rule: (Bars, Rule),
  rows: List<(Bars, Cell)>,
) {
  var lines = List<Text>(), expected = List<Text>()
  if is_below_prose { lines.push("Above :: it") }
  lines.push(header.0.around(if header.1 { "# of trials | Range" } else { "Band | Range" }))
  lines.push(rule.0.around(rule.1.text))
  for at, (bars, cell) in rows {
    lines.push(bars.around("{cell.text} | \{\{x{at}}}"))
    expected.push("{lines.size} {bars.around("{cell.text} | [...]")} = x{at}")
  }

  lines.push("Below\nit :: too")
  expected.push("{lines.size} Below it = too")

  var drawn = draw(nested(nesting, lines.join("\n"), is_past_checkbox: false))
  expect drawn.cards.all(card => card.context.starts_with("cells"))  // No row is a heading.
  if is_below_prose { expect drawn.cards.remove(0).answer == "it" }
  expect sides(drawn) == expected
}
