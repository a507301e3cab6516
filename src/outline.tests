import ./samples { sketch }

test "a heading is under the last one of a higher level" {
  expect sketch("# A\n### B\nx\n## C ##\ny\n# C#\nz")
    == ["1 A", "2 A/B", "3 A/B/x", "4 A/C", "5 A/C/y", "6 C#", "7 C#/z"]
  expect sketch("A\n===\nB\n---\nx") == ["1 A", "3 A/B", "5 A/B/x"]
  expect sketch("#tag\n\n####### x") == ["1 #tag", "3 ####### x"]
}

test "list items nest by their indentation" {
  expect sketch("# H\n- a\n  * b\n\t1. c\n  + d\n- e")
    == ["1 H", "2 H/a", "3 H/a/b", "4 H/a/b/c", "5 H/a/d", "6 H/e"]
  expect sketch("- a\n\n  inside\n\noutside") == ["1 a", "3 a/inside", "5 outside"]
  expect sketch("- a\n# H\n  - b") == ["1 a", "2 H", "3 H/b"]
  expect sketch("- [ ] a\n- [x] b") == ["1 a", "2 b"]
}

test "wrapped lines stay together" {
  expect sketch("a\nb\n\n- c\n  d\n- e") == ["1 a\nb", "4 c\nd", "6 e"]
  expect sketch("found in\n2019. Then\n*more*") == ["1 found in\n2019. Then\n*more*"]
  expect sketch("steps\n1. a\n2. b") == ["1 steps", "2 a", "3 b"]
}

test "a number that ends a wrapped sentence starts no list" {
  expect sketch("- found in\n  1953. Then") == ["1 found in\n1953. Then"]
  expect sketch("1. [ ] found in\n       1953.\n2. b") == ["1 found in\n1953.", "3 b"]
  expect sketch("they sum to\n1.") == ["1 they sum to\n1."]
}

test "a number that isn't lined up with an item's text starts an item" {
  expect sketch("1. a\n\t2. b\n\t3. c") == ["1 a", "2 a/b", "3 a/c"]
  expect sketch("1. a\n 2. b") == ["1 a", "2 a/b"]
}

test "a numbered list goes on after a paragraph in one of its items" {
  expect sketch("1. a\n\n   more\n2. b") == ["1 a", "3 a/more", "4 b"]
  expect sketch("1. a\n\n   found in\n   2019. Then") == ["1 a", "3 a/found in\n2019. Then"]
}

test "a note from Windows reads the same" {
  expect sketch("\u{feff}# A\r\nb\r\n") == ["1 A", "2 A/b"]
}

test "a note reads the same if its lines end in a space, or in CR alone" {
  expect sketch("--- \ntitle: x\n---\na") == ["4 a"]
  expect sketch("# A\rb\r\rc") == ["1 A", "2 A/b", "4 A/c"]
}

table Scrap | text: Str {
  newline   | "\n"
  space     | " "
  tab       | "\t"
  hash      | "#"
  dash      | "-"
  rule      | "---"
  number    | "1."
  quote     | ">"
  fence     | "```"
  comment   | "<!--"
  bar       | "|"
  word      | "é"
}

test "in any note, a block comes after its parent" (scraps: List<Scrap>) {
  for at, block in parse(scraps.map(scrap => scrap.text).join("")).blocks {
    if block.parent is some(parent) { expect parent < at }
  }
}
