import ./outline { parse }
import ./samples { draw, sketch }
import ./writer { Decoy, Nesting, nested }

test "code, comments and front matter are left out" {
  expect sketch("---\ntitle: x\n---\na") == ["4 a"]
  expect sketch("---\n\na\n\n---\nb") == ["3 a", "6 b"]
  expect sketch("a\n````sh\n# no\n```\n````\nb") == ["1 a", "6 b"]
  expect sketch("~~~\nno\n~~~\n<!-- no\n\nno -->\nb") == ["7 b"]
  expect sketch("- ```\n  no\n  ```\n- b") == ["1 ", "4 b"]
  expect sketch("```a``` b") == ["1 ```a``` b"]
}

test "a fence that's quoted or indented inside code doesn't close it" {
  expect sketch("```md\n> ```\n> no\n> ```\n```\na") == ["6 a"]
  expect sketch("```py\n    ```\n    no\n    ```\n```\na") == ["6 a"]
  expect sketch("10. ```\n    no\n    ```\n11. a") == ["1 ", "4 a"]
}

test "code in a quote ends with the quote" {
  expect sketch("> ```\n> no\n\na\n\n```\nno\n```\nb") == ["4 a", "9 b"]
}

test "code in a quotation that begins an item ends with that quotation" {
  expect sketch("- > ```\n  > no\n{each("-", ">")} a") == ["1 ", "3 a"]
  expect sketch("- > ```\n  > no\n  > ```\n  > a") == ["1 ", "4 /a"]
  expect sketch("- [ ] ```\n      no\n      ```\n- a") == ["1 ", "4 a"]
}

test "what follows a comment on its last line is read" {
  expect sketch("<!-- no\nno --> a\nb") == ["2 a\nb"]
  expect sketch("<!-- no\n--> <!-- no\n\nno\n-->a") == ["5 a"]
}

test "code that's never closed is reported" {
  expect parse("a\n```\nb").unclosed_line == 2
  expect parse("a\n```\nb\n```").unclosed_line is none
}

test "code and comments make no cards and hide none, whatever they're in" (
  nesting: Nesting,
  decoy: Decoy,
) {
  // Code is indented from its opening fence.
  drawn = draw("{nested(nesting, decoy.text, is_past_checkbox: true)}\n\np :: 1")
  expect drawn.cards.map(card => (card.question, card.context)) == [("p", "cells")]
  expect drawn.warnings.is_empty()
}
