test cores_of {
  "The hippocampus"                    => ["hippocampus"]
  "AN axon"                            => ["axon"]
  "a the b"                            => ["the b"]
  "Hippocampus [@a; @b, p. 3]."        => ["Hippocampus"]
  "a cell (in (most) rats) #x [@a] #1" => ["cell"]
  "A cell (dorsal). #anatomy"          => ["cell"]
  "cell (a) body (see #3)"             => ["cell (a) body"]
  "#one #two"                          => ["#one"]
  "**The cell** (dorsal)"              => ["**The cell**", "cell"]
  "[[The cell (biology)]] [@a]"        => ["[[The cell (biology)]]", "cell"]
  "[cell #3](cell.md)"                 => ["cell"]
  `$\text{ATP (fuel)}$`                => ["ATP"]
  "“The cell” <i>(dorsal)</i>"         => ["cell"]
}

test "an answer has no other core if it only seems to have an article or an aside" {
  answer = each(
    "Theta",
    "Vitamin A",
    "A-type current",
    "A* search",
    "A. thaliana",
    "f(x)",
    `$\exp(x)$`,
    `$\sin\left(x\right)$`,
    "the_end",
    "C#",
    "the#",
    "key #",
    "cell[@a]",
    "cell [sic]",
    "cell 1)",
    "(dorsal)",
    "cell (dorsal) body",
  )
  expect cores_of(answer).is_empty()
}

test "an answer has no core if nothing is left without its article and its asides" {
  expect cores_of(each("The", "a", "A (adenine)", "The [@a].")).is_empty()
}
