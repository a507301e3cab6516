// These tests read quotations, alone and in list items. Code in them is in verbatim.tests.
import ./samples { draw, sides, sketch }
import ./writer { Content, Nesting, nested }

test "quotes, rules and table rows end a paragraph" {
  expect sketch("a\n> b\n> c\n>\n> - d\n>   - e") == ["1 a", "2 b\nc", "5 d", "6 d/e"]
  expect sketch("a\n* * *\nb\n:::\nc") == ["1 a", "3 b", "5 c"]
  expect sketch("a\n| b |\n| c |\nd") == ["1 a", "2 | b |", "3 | c |", "4 d"]
}

test "a callout's title isn't part of the card below it" {
  expect sketch("> [!note] Title\n> a") == ["1 [!note] Title", "2 a"]
}

test "a quotation that begins an item goes on only within that item" {
  expect sketch("- > a\n  > b\n  c\n  > d\n- > e") == ["1 > a\nb\nc\nd", "5 > e"]
  expect sketch("- > a\n> b") == ["1 > a", "2 b"]
  expect sketch("- > a\n  > > b") == ["1 > a", "2 > a/b"]
  expect sketch("- > a\n  >\n  > b") == ["1 > a", "3 > a/b"]
  expect sketch("- a\n  > b") == ["1 a", "2 a/b"]
}

test "a quotation that begins an item only goes on if it begins with prose" {
  start = each(">", "> [!note] Title", "> # Title", "> ***")
  expect sketch("- {start}\n  > a") == ["1 {start}", "2 {start}/a"]
  expect sketch("- > 1. a\n  > 2. b") == ["1 > 1. a", "2 > 1. a/b"]
}

test "a wrapped quotation in a list item is read whole, and code in one makes no cards" {
  note = """
    - > Dose? :: 5 mg,
      > never with alcohol
    - > Spindles last about
      > \{\{one second}} in adults.
    - > ```haskell
      > map :: a -> b
      > ```
    """
  expect sides(draw(note)) == [
    "1 > Dose? = 5 mg, never with alcohol",
    "3 > Spindles last about [...] in adults. = one second",
  ]
}

test "wrapping changes no card, whatever items and quotations it's in" (
  nesting: Nesting,
  content: Content,
  is_past_checkbox: Bool,
) {
  // A hidden phrase on the line below some colons would be the next entry of a glossary.
  if content is :both { return }
  whole = draw(nested(nesting, content.text, is_past_checkbox))
  expect whole.cards.is_empty() == (content is :prose | :not_marks)
  words = content.text.words().list()
  for at in 1..words.size {
    wrapped = "{words[..at].join(" ")}\n{words[at..].join(" ")}"
    expect draw(nested(nesting, wrapped, is_past_checkbox)) == whole
  }
}
