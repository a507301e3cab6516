test "parents that give nothing away are kept as they are" {
  expect safe_context(["Cells", "", "**Energy**"], "ATP") == "Cells > **Energy**"
  expect safe_context([], "ATP") == ""
}

test "words that show the answer are masked, and a title that shows nothing else is dropped" {
  expect safe_context(["Cells", "The Krebs cycle in yeast"], "Krebs cycle")
    == "Cells > The [...] in yeast"
  expect safe_context(["Cells", "Mitochondria", "Shape"], "mitochondria") == "Cells > Shape"
  expect safe_context(["Introduction to ions"], "ion") == "[...] to [...]"
}

test "another spelling gives the answer away too" {
  (title, answer) = each(
    ("On SCHRÖDINGER", "Schrodinger"),
    ("On Straße", "STRASSE"),
    ("On **cell** cycle", "cell-cycle"),
    ("On cell–cycle", "*cell cycle*"),
    ("On [[ATP]] synthase", "ATP synthase"),
    ("On mitochondria", "Mitochondria."),
    ("On Bayes’ rule", "Bayes' rule"),
    ("On CO₂", "CO2"),
    ("On ribo\u{ad}some", "ribosome"),
    ("On 线粒体的功能", "线粒体"),
    ("On ΛΌΓΟΣ", "λόγος"),
  )
  expect safe_context([title], answer) == "On [...]"
}

test "an answer of symbols masks only those symbols" {
  expect safe_context(["Classes in C++"], "C++") == "Classes in [...]"
  expect safe_context(["Regex", "The ? sign"], "?") == "Regex > The [...] sign"
  expect safe_context(["Regex", "The * sign"], "*") == "Regex > The [...] sign"
}

test "joining and masking don't spell the answer anew" {
  expect safe_context(["Order", "a", "b"], "a > b") == "b"
  expect safe_context(["Wait... what", "Dots"], "...") == "Dots"
}

table Scrap | text: Str {
  lower     | "a"
  upper     | "A"
  other     | "b"
  space     | " "
  arrow     | " > "
  dot       | "."
  bracket   | "["
  star      | "*"
}

fn spell(scraps: [Scrap]) -> Text { scraps.map(scrap => scrap.text).join("") }

test "the context never has the answer in it, in any case" (
  parents: List<List<Scrap>>,
  first: Scrap,
  second: Scrap?,
) {
  answer = "{first.text}{second?.text else ""}".trim()
  if answer.is_empty() { return }
  context = safe_context(parents.map(title => spell(title)), answer)
  expect not context.lower_ascii().contains(answer.lower_ascii())
}
