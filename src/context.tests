test "parents that give nothing away are kept as they are" {
  expect safe_context(["Cells", "", "**Energy**"], "ATP") == "Cells > **Energy**"
  expect safe_context([], "ATP") == ""
}

test "words that show the answer are masked, and a title that shows nothing else is dropped" {
  expect safe_context(["Cells", "The Krebs cycle in yeast"], "Krebs cycle")
    == "Cells > The [...] in yeast"
  expect safe_context(["Cells", "Mitochondria", "Shape"], "mitochondria") == "Cells > Shape"
  expect safe_context(["Introduction to ions"], "ion") == "[...] to [...]"
}

test "another spelling of the answer gives it away" {
  (title, answer) = each(
    ("On SCHRÖDINGER", "Schrodinger"),
    ("On Straße", "STRASSE"),
    ("On **cell** cycle", "cell-cycle"),
    ("On cell–cycle", "*cell cycle*"),
    ("On [[ATP]] synthase", "ATP synthase"),
    ("On mitochondria", "Mitochondria."),
    ("On Bayes’ rule", "Bayes' rule"),
    ("On CO₂", "CO2"),
    ("On ribo\u{ad}some", "ribosome"),
    ("On 线粒体的功能", "线粒体"),
    ("On ΛΌΓΟΣ", "λόγος"),
  )
  expect safe_context([title], answer) == "On [...]"
}

test "Markdown that a reader doesn't see hides nothing" {
  (title, answer) = each(
    ("The [Krebs](krebs.md) cycle", "Krebs cycle"),
    ("The Hippocampus", "==hippocampus=="),
    ("The Hippocampus", "[hippocampus](h.md)"),
    ("The Hippocampus", "hippocampus <!-- check this -->"),
    ("The Hippocampus", "hippocampus ^a1b2"),
    ("The Hippocampus", "hippocampus |"),  // from the table row "| Where? :: hippocampus |"
    ("The Krebs<br>cycle", "Krebs&nbsp;cycle"),
    ("The CO<sub>2</sub>", "CO~2~"),
    ("The &ast;", `\*`),
  )
  expect safe_context([title], answer) == "The [...]"
}

test "math gives away what it displays" {
  (title, answer) = each(
    ("The ATP", `$\text{ATP}$`),
    ("The α helix", `$\alpha$ helix`),
    (`The $\Delta G$`, "ΔG"),
    ("The CO₂", `$\mathrm{CO}_{2}$`),
    ("The E = mc²", "$E = mc^2$"),
    ("The $E=mc^2$", "$$E = mc^2$$"),
    ("The 10 µm", `$10\,\mu\text{m}$`),
  )
  expect safe_context([title], answer) == "The [...]"
}

test "an answer is masked despite quotation marks, or another language's punctuation" {
  (title, answer) = each(
    ("On the “dark” reactions", `the "dark" reactions`),
    ("On the 'dark' reactions", "the ‘dark’ reactions"),
    ("On mitochondrie", "« mitochondrie »"),
    ("On 线粒体", "「线粒体」"),
    ("On कोशिका", "कोशिका।"),
    ("On hola", "¡Hola!"),
    ("On -70 mV", "−70 mV"),
  )
  expect safe_context([title], answer) == "On [...]"
}

test "an answer in a link's address is masked, since the context may be shown as plain text" {
  expect safe_context(["See [this](hippocampus.md)"], "==Hippocampus==") == "See [...]"
}

test "Markdown that gives nothing away stays, even if the answer is nothing but Markdown" {
  expect safe_context(["10^6 [Krebs](k.md) cycles in [yeast](y.md)"], "Krebs cycle")
    == "10^6 [...] in [yeast](y.md)"
  expect safe_context(["HTML", "The <br> tag"], "<br>") == "HTML > The [...] tag"
}

test "an answer of symbols masks only those symbols" {
  expect safe_context(["Classes in C++"], "C++") == "Classes in [...]"
  expect safe_context(["Regex", "The ? sign"], "?") == "Regex > The [...] sign"
  expect safe_context(["Regex", "The * sign"], "*") == "Regex > The [...] sign"
}

test "joining and masking don't spell the answer anew" {
  expect safe_context(["Order", "a", "b"], "a > b") == "b"
  expect safe_context(["Wait... what", "Dots"], "...") == "Dots"
}

test "an answer is given away without its article, citations, hashtags and remarks too" {
  answer = each(
    "The hippocampus",
    "Hippocampus [@okeefe1971].",
    "the hippocampus (both sides)",
    "**The hippocampus** (dorsal) #anatomy",
  )
  expect safe_context(["Hippocampus"], answer) == ""
  expect safe_context(["Memory", "Hippocampus and sleep"], answer) == "Memory > [...] and sleep"
}

test "an answer's article is masked along with its core" {
  expect safe_context(["The hippocampus and sleep"], "The hippocampus") == "[...] and sleep"
}

test "another answer's core masks nothing" {
  expect safe_context(["Memory", "Hippocampus and sleep"], "The cortex [@mcclelland1995]")
    == "Memory > Hippocampus and sleep"
}

test "an underscore between two words is read as a space, in the answer and in the context" {
  (title, answer) = each(
    ("read csv", "`read_csv`"),
    ("read csv", `read\_csv`),
    ("read csv", "read__csv"),
    ("read_csv", "Read CSV"),
    (`read\_csv`, "read-csv"),
    ("read csv_file", "read_csv file"),
    ("[read_csv](a.md) file", "read csv file"),
    ("Krebs cycle", "[[Krebs_cycle]]"),
    ("5' end", "5'_end"),
    ("CO₂ level", "CO₂_level"),
    ("read csv file", "**the read_csv_file** (pandas)"),
    ("Krebs cycle", "Krebs_cycle #to_learn"),
    ("Krebs_cycle", "The Krebs cycle [@krebs_1937]"),
    ("The hippocampus", "the_hippocampus"),
    ("Hippocampus", "[[The_hippocampus]]"),
  )
  expect safe_context(["Using {title} well"], answer) == "Using [...] well"
}

test "an answer is masked where it shows once underscores are ignored" {
  (title, answer) = each(
    ("readcsv", "read_csv"),
    ("read_csv", "readcsv"),
    ("mito_chon_dria", "mitochondria"),
    ("_read_, csv", "read, csv"),
    ("the_ha ha ha", "the ha ha"),
  )
  expect safe_context(["Using {title} well"], answer) == "Using [...] well"
}

test "one word of an answer with underscores masks nothing, and nor does a subscript" {
  expect safe_context(["Read a csv", "to_csv"], "read_csv") == "Read a csv > to_csv"
  expect safe_context(["Infinite sums"], "$a_n$") == "Infinite sums"
}

table Scrap | text: Str {
  lower     | "a"
  upper     | "A"
  other     | "b"
  space     | " "
  arrow     | " > "
  dot       | "."
  bracket   | "["
  star      | "*"
}

fn spell(scraps: [Scrap]) -> Text { scraps.map(scrap => scrap.text).join("") }

test "the context never has the answer in it, in any case" (
  parents: List<List<Scrap>>,
  first: Scrap,
  second: Scrap?,
) {
  answer = "{first.text}{second?.text else ""}".trim()
  if answer.is_empty() { return }
  context = safe_context(parents.map(title => spell(title)), answer)
  expect not context.lower_ascii().contains(answer.lower_ascii())
}

// The test below starts from the words that a reader sees, and dresses them in Markdown. So it
// knows what has to be masked without asking the code. A stem is in each spelling of its word.
table Term | stem: Str | spellings: [Str; 3] {
  krebs    | "rebs"    | ["krebs", "Krebs", "&#75;rebs"]
  cycle    | "ycle"    | ["cycle", "Çycle", "**c**ycle"]
  yeast    | "east"    | ["yeast", "Yeast", "<b>Y</b>east"]
  integrin | "grin"    | ["βgrin", `$\beta\text{grin}$`, "&beta;grin"]
  equation | "mc"      | ["e=mc²", `$E=mc^{2}$`, "E = mc<sup>2</sup>"]
}

table Dress   | opener: Str          | closer: Str {
  bare        | ""                   | ""
  bold        | "**"                 | "**"
  italic      | "_"                  | "_"
  highlight   | "=="                 | "=="
  struck      | "~~"                 | "~~"
  link        | "["                  | "](a.md)"
  titled_link | "["                  | `](https://a.org/b_(c) "d e")`
  reference   | "["                  | "][1]"
  image       | "!["                 | "](a.png)"
  wiki_link   | "[["                 | "]]"
  wiki_label  | "[[a b|"             | "]]"
  tag         | `<span class="a b">` | "</span>"
  attribute   | "["                  | `]{.mark}`
  footnote    | ""                   | "[^1]"
  comment     | ""                   | " <!-- a b -->"
  quoted      | `"`                  | `"`
  curly       | "“"                  | "”"
  french      | "« "                 | " »"
  german      | "„"                  | "“"
}

type Spelling = Int where 0 <= it < 3
type Spelled { term: Term, spelling: Spelling }
type Span { dress: Dress, first: Spelled, second: Spelled? }

fn Span.words(self) -> List<Spelled> {
  if @second is some(second) { [@first, second] } else { [@first] }
}

fn written(spans: [Span]) -> Text {
  parts = spans.map(span => {
    words = span.words().map(word => word.term.spellings[word.spelling]).join(" ")
    "{span.dress.opener}{words}{span.dress.closer}"
  })

  parts.join(" ")
}

fn terms(spans: [Span]) -> List<Term> {
  spans.flat_map(span => span.words()).map(word => word.term)
}

// Lists the terms that a context still has, with none for each run of gaps.
fn terms_left(context: Str) -> List<Term?> {
  var left = List<Term?>()
  for word in context.words() {
    if word == gap and left.last() != some(none) { left.push(none) }
    for term in Term.all {
      if word.contains(term.stem) { left.push(term) }
    }
  }

  left
}

// Lists what `terms_left` should find in a title that had the terms in `seen`.
fn terms_to_keep(seen: [Term], secret: [Term]) -> List<Term?> {
  starts = List.filled_by(seen.size, at => seen[at..].first_items(secret.size) == secret)
  var expected = List<Term?>()
  for at, term in seen {
    if not starts[..=at].last_items(secret.size).has(true) {
      expected.push(term)
    } else if expected.last() != some(none) {
      expected.push(none)
    }
  }

  expected
}

test "just the words that show the answer are masked, however either is dressed" (
  title: List<Span>,
  first: Span,
  second: Span?,
) {
  answer: List<Span> = if second is some(span) { [first, span] } else { [first] }
  expected = terms_to_keep(terms(title), terms(answer))
  context = safe_context(["On {written(title)}".trim()], written(answer))
  expect context.starts_with("On") and terms_left(context) == expected
}

table Article | text: Str {
  definite    | "the"
  capital     | "The"
  shouted     | "THE"
  indefinite  | "a"
  letter      | "A"
  vowel       | "An"
}

// The terms in these aren't part of the core, so they mask nothing.
table Aside | text: Str {
  citation  | "[@krebs1937]"
  citations | "[@a, p. 3; @b (yeast)]"
  hashtag   | "#yeast/cycle"
  remark    | "(yeast)"
  nested    | "(in (some) yeast, see #3 [@b].)"
}

type Asides = List<Aside> where it.size <= 3

test "just the words that show an answer's core are masked, whatever is around it" (
  title: List<Span>,
  article: Article?,
  core: Span,
  asides: Asides,
  has_full_stop: Bool,
  dressed: [u8; 2],
) {
  var parts = core.words().map(word => copy word.term.spellings[word.spelling])
  if article is some(word) { parts.insert(0, word.text) }
  parts.extend(asides.map(aside => copy aside.text))

  // The dress goes around any run of the answer's parts.
  ends = dressed.map(end => Int(end) % parts.size).sorted()
  parts[ends[0]].insert(0, core.dress.opener)
  parts[ends[1]].add(core.dress.closer)
  answer = parts.join(" ") + if has_full_stop { "." } else { "" }

  spans = title + [Span { ..core, dress: :bare }]
  context = safe_context(["On {written(spans)}"], answer)
  expect context.starts_with("On")
    and terms_left(context) == terms_to_keep(terms(spans), terms([core]))
}

// Joins words with underscores where `joints` says so, and otherwise with spaces.
fn joined(terms: [Term], joints: u8) -> Text {
  var text = ""
  for at, term in terms {
    if at > 0 {
      text.add(if (joints >> (at % 8)) & 1 == 1 { "_" } else { " " })
    }

    text.add(term.name)
  }

  text
}

type Terms = List<Term> where 1 <= it.size <= 3

test "words are masked whether spaces or underscores join them, in the answer or the title" (
  secret: Terms,
  dresses: [Dress; 2],
  joints: [u8; 2],
) {
  forms = List.filled_by(2, at => {
    "{dresses[at].opener}{joined(secret, joints[at])}{dresses[at].closer}"
  })

  context = safe_context(["On {forms[0]} too"], forms[1])
  expect context.starts_with("On") and context.ends_with("too") and terms_left(context) == [none]
}
