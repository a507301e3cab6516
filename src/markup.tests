test "a link shows only its label" {
  link = each(
    "[the cell](cell.md)",
    `[the cell](cell.md "On cells")`,
    "[the cell](https://example.org/Cell_(biology))",
    `[the cell](smile:\))`,
    "[the cell][cells]",
    "![the cell](cell.png)",
    `[the cell]{.smallcaps}`,
  )
  expect visible("In {link}, (mostly)") == "In [the cell], (mostly)"
  expect visible("In [[cells#Parts|the cell]], [[ATP]][[ADP]] | x")
    == "In [[the cell]], [[ATP]][[ADP]] | x"
  expect visible("[[half [...] [[a|b]]") == "[[half [...] [[b]]"  // A gap has cut the first link.
}

test visible {
  "==a== ~~b~~ H~2~O x^2^"                  => "a b H2O x2"
  `<span class="x y">a</span><BR/>b<i></i>` => "a b"
  "<https://example.org> <a@example.org>"   => "https://example.org a@example.org"
  "R&amp;D caf&#233; &unknown; &"           => "R&D café &unknown; &"
  `C\+\+ \[a\](b) \alpha \é a\ b\`          => `C++ [a](b) \alpha \é a b`
  "a[^1] <!-- b --> %%c d%% e"              => "a e"
  "$x^2 ~ <y>$"                             => "x2 <y>"
  `Cells {#cells}`                          => "Cells"
  "x ^2 is a square ^a1-b2"                 => "x 2 is a square"
}

test "code and what only looks like markup are seen as they're written" {
  text = each(
    "`List<Int>` and `a[i](x)`",
    "$5 or $6",
    "a == b, a = b, a ~ b, a < b > c, <b",
    `[a] (b), [a](b, [[a|b, {1, 2}, {...}`,
    "5%, 5%%, yes!",
  )
  expect visible(text) == text
}

test "a word takes in the whole of its markup" {
  expect words("[a b](c d.md) `e f`") == [
    Word { written: "[a", seen: "[a" },
    Word { written: "b](c d.md)", seen: "b]" },
    Word { written: "`e f`", seen: "`e f`" },
  ]
}

const scraps = "é a \\ & # ; < > / ! - % [ ] ( ) | ^ ~ = $ ` \{".split(' ').list() + [" "]

test "any text is split without losing any of it" (picks: List<u8>) {
  text = picks.map(pick => scraps[Int(pick) % scraps.size]).join("")
  expect words(text).map(word => copy word.written).join(" ") == text
}
