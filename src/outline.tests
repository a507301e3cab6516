// Shows each block as its line, its ancestors and its text.
fn sketch(note: Str) -> List<Text> {
  blocks = parse(note).blocks
  blocks.map(block => {
    var path = copy block.text, parent = block.parent
    while parent is some(at) {
      path = "{blocks[at].text}/{path}"
      parent = blocks[at].parent
    }

    "{block.line} {path}"
  })
}

test "a heading is under the last one of a higher level" {
  expect sketch("# A\n### B\nx\n## C ##\ny\n# C#\nz")
    == ["1 A", "2 A/B", "3 A/B/x", "4 A/C", "5 A/C/y", "6 C#", "7 C#/z"]
  expect sketch("A\n===\nB\n---\nx") == ["1 A", "3 A/B", "5 A/B/x"]
  expect sketch("#tag\n\n####### x") == ["1 #tag", "3 ####### x"]
}

test "list items nest by their indentation" {
  expect sketch("# H\n- a\n  * b\n\t1. c\n  + d\n- e")
    == ["1 H", "2 H/a", "3 H/a/b", "4 H/a/b/c", "5 H/a/d", "6 H/e"]
  expect sketch("- a\n\n  inside\n\noutside") == ["1 a", "3 a/inside", "5 outside"]
  expect sketch("- a\n# H\n  - b") == ["1 a", "2 H", "3 H/b"]
  expect sketch("- [ ] a\n- [x] b") == ["1 a", "2 b"]
}

test "wrapped lines stay together" {
  expect sketch("a\nb\n\n- c\n  d\n- e") == ["1 a\nb", "4 c\nd", "6 e"]
  expect sketch("found in\n2019. Then\n*more*") == ["1 found in\n2019. Then\n*more*"]
  expect sketch("steps\n1. a\n2. b") == ["1 steps", "2 a", "3 b"]
}

test "a number that ends a wrapped sentence starts no list" {
  expect sketch("- found in\n  1953. Then") == ["1 found in\n1953. Then"]
  expect sketch("1. [ ] found in\n       1953.\n2. b") == ["1 found in\n1953.", "3 b"]
  expect sketch("they sum to\n1.") == ["1 they sum to\n1."]
}

test "a number that isn't lined up with an item's text starts an item" {
  expect sketch("1. a\n\t2. b\n\t3. c") == ["1 a", "2 a/b", "3 a/c"]
  expect sketch("1. a\n 2. b") == ["1 a", "2 a/b"]
}

test "a numbered list goes on after a paragraph in one of its items" {
  expect sketch("1. a\n\n   more\n2. b") == ["1 a", "3 a/more", "4 b"]
  expect sketch("1. a\n\n   found in\n   2019. Then") == ["1 a", "3 a/found in\n2019. Then"]
}

test "displayed math stays in its paragraph" {
  expect sketch("a\n$$\n|x|\n+ y\n$$\n- b") == ["1 a\n$$\n|x|\n+ y\n$$", "6 b"]
  expect sketch("$$\n\n- b") == ["1 $$", "3 b"]
}

test "displayed math may begin in the middle of a line" {
  expect sketch("- a $$x =\n  + y$$\n- b") == ["1 a $$x =\n+ y$$", "3 b"]
}

test "a $$ that opens no math takes in nothing below it" {
  expect sketch("- a $$\n  - b\n# H") == ["1 a $$", "2 a $$/b", "3 H"]
  expect sketch("- a $$\n- b $$\n- c") == ["1 a $$", "2 b $$", "3 c"]
  expect sketch("a $$\n# H\nb $$") == ["1 a $$", "2 H", "3 H/b $$"]
  expect sketch("a $$\n```\n$$\n```\nb") == ["1 a $$", "5 b"]
  expect sketch("a $$\n> ```\n> $$\n> ```\n> b") == ["1 a $$", "5 b"]
  expect sketch("a $$\n> b") == ["1 a $$", "2 b"]
  expect sketch("> a $$\n>\n> b $$") == ["1 a $$", "3 b $$"]
  expect sketch("- a `$$`\n  - b `$$`") == ["1 a `$$`", "2 a `$$`/b `$$`"]
}

test "quotes, rules and table rows end a paragraph" {
  expect sketch("a\n> b\n> c\n>\n> - d\n>   - e") == ["1 a", "2 b\nc", "5 d", "6 d/e"]
  expect sketch("a\n* * *\nb\n:::\nc") == ["1 a", "3 b", "5 c"]
  expect sketch("a\n| b |\n| c |\nd") == ["1 a", "2 | b |", "3 | c |", "4 d"]
}

const top = "a | b\n--- | ---"

test "a table ends at a line with no bar, or at one that begins another block" {
  expect sketch("{top}\nc\nd | e")[2..] == ["3 c\nd | e"]
  expect sketch("{top}\n\nc | d\ne | f")[2..] == ["4 c | d\ne | f"]
  expect sketch("{top}\nc | d\n---\ne")[2..] == ["3 c | d", "5 e"]
  expect sketch("{top}\n# c | d\ne")[2..] == ["3 c | d", "4 c | d/e"]
  expect sketch("{top}\n- c | d\n  e | f")[2..] == ["3 c | d\ne | f"]
  expect sketch("{top}\n<!-- c | d\ne | f -->\ng")[2..] == ["5 g"]
  expect sketch("> a | b\n> -|-\nc | d\ne | f")[2..] == ["3 c | d\ne | f"]
}

test "a table may begin an item, and ends with it" {
  expect sketch("- a | b\n  -|-\n  c | d\n- | e |")
    == ["1 a | b", "2 a | b/-|-", "3 a | b/c | d", "4 | e |"]
}

test "other lines with bars make no table" {
  expect sketch("a | b\nc | d") == ["1 a | b\nc | d"]
  expect sketch("a\n-|-\nc | d") == ["1 a\n-|-\nc | d"]
  expect sketch("a | b\n: | :\nc | d") == ["1 a | b\n: | :\nc | d"]
  expect sketch("a | b\n---\nc | d") == ["1 a | b", "3 a | b/c | d"]
  expect sketch("a | b\n> -|-\n> c | d") == ["1 a | b", "2 -|-\nc | d"]
  expect sketch("<!-- {top}\nc | d -->\ne") == ["4 e"]
}

test "a callout's title isn't part of the card below it" {
  expect sketch("> [!note] Title\n> a") == ["1 [!note] Title", "2 a"]
}

test "a quotation that begins an item goes on only within that item" {
  expect sketch("- > a\n  > b\n  c\n  > d\n- > e") == ["1 > a\nb\nc\nd", "5 > e"]
  expect sketch("- > a\n> b") == ["1 > a", "2 b"]
  expect sketch("- > a\n  > > b") == ["1 > a", "2 > a/b"]
  expect sketch("- > a\n  >\n  > b") == ["1 > a", "3 > a/b"]
  expect sketch("- a\n  > b") == ["1 a", "2 a/b"]
}

test "and only if it begins with prose" {
  start = each(">", "> [!note] Title", "> # Title", "> ***")
  expect sketch("- {start}\n  > a") == ["1 {start}", "2 {start}/a"]
  expect sketch("- > 1. a\n  > 2. b") == ["1 > 1. a", "2 > 1. a/b"]
}

test "code in such a quotation ends with it" {
  expect sketch("- > ```\n  > no\n{each("-", ">")} a") == ["1 ", "3 a"]
  expect sketch("- > ```\n  > no\n  > ```\n  > a") == ["1 ", "4 /a"]
  expect sketch("- [ ] ```\n      no\n      ```\n- a") == ["1 ", "4 a"]
}

test "code, comments and front matter are left out" {
  expect sketch("---\ntitle: x\n---\na") == ["4 a"]
  expect sketch("---\n\na\n\n---\nb") == ["3 a", "6 b"]
  expect sketch("a\n````sh\n# no\n```\n````\nb") == ["1 a", "6 b"]
  expect sketch("~~~\nno\n~~~\n<!-- no\n\nno -->\nb") == ["7 b"]
  expect sketch("- ```\n  no\n  ```\n- b") == ["1 ", "4 b"]
  expect sketch("```a``` b") == ["1 ```a``` b"]
}

test "a fence that's quoted or indented inside code doesn't close it" {
  expect sketch("```md\n> ```\n> no\n> ```\n```\na") == ["6 a"]
  expect sketch("```py\n    ```\n    no\n    ```\n```\na") == ["6 a"]
  expect sketch("10. ```\n    no\n    ```\n11. a") == ["1 ", "4 a"]
}

test "code in a quote ends with the quote" {
  expect sketch("> ```\n> no\n\na\n\n```\nno\n```\nb") == ["4 a", "9 b"]
}

test "what follows a comment on its last line is read" {
  expect sketch("<!-- no\nno --> a\nb") == ["2 a\nb"]
  expect sketch("<!-- no\n--> <!-- no\n\nno\n-->a") == ["5 a"]
}

test "code that's never closed is reported" {
  expect parse("a\n```\nb").unclosed_line == 2
  expect parse("a\n```\nb\n```").unclosed_line is none
}

test "a note from Windows reads the same" {
  expect sketch("\u{feff}# A\r\nb\r\n") == ["1 A", "2 A/b"]
}

test "so does one whose lines end in a space, or in CR alone" {
  expect sketch("--- \ntitle: x\n---\na") == ["4 a"]
  expect sketch("# A\rb\r\rc") == ["1 A", "2 A/b", "4 A/c"]
}

table Scrap | text: Str {
  newline   | "\n"
  space     | " "
  tab       | "\t"
  hash      | "#"
  dash      | "-"
  rule      | "---"
  number    | "1."
  quote     | ">"
  fence     | "```"
  comment   | "<!--"
  bar       | "|"
  word      | "é"
}

test "in any note, a block comes after its parent" (scraps: List<Scrap>) {
  for at, block in parse(scraps.map(scrap => scrap.text).join("")).blocks {
    if block.parent is some(parent) { expect parent < at }
  }
}

// Each of these is the text of a list item, with any further lines lined up.
table Dollars | text: Str {
  plain       | "a"
  lone        | "a $$"
  leading     | "$$ a"
  in_code     | "a `$$`"
  one_line    | "a $$x$$"
  own_lines   | "a\n$$\n+ x\n$$"
  from_middle | "a $$x\n- y$$"
  to_middle   | "$$\n* x $$ a"
  two_at_once | "$$\n+ x $$ and $$\n|y|\n$$"
}

test "each item of a list is one block, whatever dollars it holds" (items: List<Dollars>) {
  note = items.map(item => "- {item.text.replace("\n", "\n  ")}\n").join("")
  blocks = parse(note).blocks
  expect blocks.map(block => copy block.text) == items.map(item => copy item.text)
  expect blocks.all(block => block.parent is none)
}
