import ./outline { parse }
import ./samples { draw, sides, sketch }
import ./writer { Nesting, nested }

test "displayed math stays in its paragraph" {
  expect sketch("a\n$$\n|x|\n+ y\n$$\n- b") == ["1 a\n$$\n|x|\n+ y\n$$", "6 b"]
  expect sketch("$$\n\n- b") == ["1 $$", "3 b"]
}

test "displayed math may begin in the middle of a line" {
  expect sketch("- a $$x =\n  + y$$\n- b") == ["1 a $$x =\n+ y$$", "3 b"]
}

test "a $$ that opens no math takes in nothing below it" {
  expect sketch("- a $$\n  - b\n# H") == ["1 a $$", "2 a $$/b", "3 H"]
  expect sketch("- a $$\n- b $$\n- c") == ["1 a $$", "2 b $$", "3 c"]
  expect sketch("a $$\n# H\nb $$") == ["1 a $$", "2 H", "3 H/b $$"]
  expect sketch("a $$\n```\n$$\n```\nb") == ["1 a $$", "5 b"]
  expect sketch("a $$\n> ```\n> $$\n> ```\n> b") == ["1 a $$", "5 b"]
  expect sketch("a $$\n> b") == ["1 a $$", "2 b"]
  expect sketch("> a $$\n>\n> b $$") == ["1 a $$", "3 b $$"]
  expect sketch("- a `$$`\n  - b `$$`") == ["1 a `$$`", "2 a `$$`/b `$$`"]
}

test "a formula keeps a > that begins one of its lines" {
  note = "Hamilton's rule? ::\n$$\nrB\n> C\n$$\n\n> Bound? ::\n> $$\n> x\n> > y\n> $$"
  expect sides(draw(note)) == ["1 Hamilton's rule? = $$ rB > C $$", "7 Bound? = $$ x > y $$"]
}

// Lines of a formula, most of which would be Markdown anywhere else.
table Step | text: Str {
  plain    | "rB"
  greater  | "> C"
  sign     | ">"
  at_least | ">= C"
  far_more | ">> C"
  negative | "> - C"
  counted  | "> # C"
  minus    | "- C"
  numbered | "1. C"
  absolute | "|C|"
  given    | "A | B"
  ruled    | "--- | ---"
  bar      | "---"
}

test "a formula is kept whole, whatever its lines begin with and whatever it's in" (
  nesting: Nesting,
  steps: List<Step>,
  opens_own_line: Bool,
  closes_own_line: Bool,
) {
  formula = ["$$"] + steps.map(step => step.text)
  before = if opens_own_line { "\n" } else { " " }
  after = if closes_own_line { "\n" } else { " " }
  text = "Rule? ::{before}{formula.join("\n")}{after}$$"
  expect draw(nested(nesting, text, is_past_checkbox: false)).cards.map(card => card.answer)
    == ["{formula.join(" ")} $$"]
}

// Each of these is the text of a list item, with any further lines lined up.
table Dollars | text: Str {
  plain       | "a"
  lone        | "a $$"
  leading     | "$$ a"
  in_code     | "a `$$`"
  one_line    | "a $$x$$"
  own_lines   | "a\n$$\n+ x\n$$"
  from_middle | "a $$x\n- y$$"
  to_middle   | "$$\n* x $$ a"
  two_at_once | "$$\n+ x $$ and $$\n|y|\n$$"
}

test "each item of a list is one block, whatever dollars it holds" (items: List<Dollars>) {
  note = items.map(item => "- {item.text.replace("\n", "\n  ")}\n").join("")
  blocks = parse(note).blocks
  expect blocks.map(block => copy block.text) == items.map(item => copy item.text)
  expect blocks.all(block => block.parent is none)
}
