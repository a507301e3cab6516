import ./writer { dollar_warning }

fn cards(block: Str) -> List<Text> {
  read(block, 1).drafts.map(draft => "{draft.question} = {draft.answer}")
}

fn mistakes(block: Str) -> List<Mistake> { read(block, 1).warnings.map(warning => warning.mistake) }

test "a question makes one card, and a definition makes two" {
  expect read("Why? :: Because", 7).drafts
    == [Draft { line: 7, kind: :question, question: "Why?", answer: "Because" }]
  expect read("ion ::: charged atom", 1).drafts == [
    Draft { line: 1, kind: :definition, question: "ion", answer: "charged atom" },
    Draft { line: 1, kind: :reverse_definition, question: "charged atom", answer: "ion" },
  ]
  expect cards("Type of id? :: id :: a -> a") == ["Type of id? = id :: a -> a"]
}

test "each hidden phrase makes a card that shows the others" {
  expect cards(`{{Actin}} binds {{ myosin }}.`)
    == ["[...] binds myosin. = Actin", "Actin binds [...]. = myosin"]
  expect cards(`{{A}} pairs with T, and T with {{A}}`)
    == ["[...] pairs with T, and T with [...] = A"]
  expect cards(`Use {{the set {1, 2}}}`) == [`Use [...] = the set {1, 2}`]
  expect cards(`{{a :: b}} c`) == ["[...] c = a :: b"]
  expect cards(`Why? :: It's {{hot}}`) == ["Why? = It's hot", "Why? :: It's [...] = hot"]
}

test "wrapping, spacing and the typing of accents don't change the wording" {
  expect cards("Which\ncafe\u{301}?  ::\nthe\told one") == ["Which caf\u{e9}? = the old one"]
  expect cards("a \{\{b\nc}}\nd") == ["a [...] d = b c"]
}

test "any kind of space sets off the colons" {
  space = each("\t", "\u{a0}", "\u{202f}", "\u{3000}")  // French and Chinese keyboards type these.
  expect cards("été{space}::{space}夏") == ["été = 夏"]
  expect cards("été:: 夏, été ::夏").is_empty()
}

test "a glossary has a card on each line" {
  block = "a :: `b\nc`\nd\ne :: f\ng \{\{h}}\ni :: j"
  expect cards(block) == ["a = `b c` d", "e = f", "g [...] = h", "i = j"]
  expect read(block, 1).drafts.map(draft => draft.line) == [1, 4, 5, 6]
}

test "code, math and escapes hold no marks" {
  block = each(
    "std::vector, a:: b and a :::: b",
    "`f :: Int` and `` ` \{\{x}} ``",
    `$x^{{2}}$ and $$ a :: b $$`,
    `$\frac{{a}}{b}$, $:: a$ and $a ::$`,
    `\{{x}} and a \:: b`,
  )
  expect read(block, 1) == Marked { title: block }
}

test "math that gets a warning is still part of the wording" {
  expect cards("Cons? :: $x :: xs$") == ["Cons? = $x :: xs$"]
  expect cards(`It's {{$2^{{n}}$}}.`) == [`It's [...]. = $2^{{n}}$`]
}

test "a comment is no part of a card" {
  expect cards("a :: b <!-- check this -->") == ["a = b"]
  expect cards("<!-- a :: b -->").is_empty()
}

test "a comment in a hidden phrase is no part of it" {
  expect cards(`{{ATP <!-- check this -->}} is fuel`) == ["[...] is fuel = ATP"]
  expect cards(`{{ATP <!-- was {{ADP}} -->}} is fuel`) == ["[...] is fuel = ATP"]
  expect mistakes(`a {{<!-- to do -->}}`) == [:empty_phrase]
}

test "code and math may be hidden, and a price isn't math" {
  expect cards(`It's {{$\frac{1}{x^{2}}$}}`) == [`It's [...] = $\frac{1}{x^{2}}$`]
  expect cards(`{{$5}} or {{$6}}`) == ["[...] or $6 = $5", "$5 or [...] = $6"]
  expect cards("A lone ` is? :: a backtick") == ["A lone ` is? = a backtick"]
}

test "a dollar sign doesn't pair with one in a hidden phrase" {
  expect cards(`A $5 bet wins with probability {{$p$}}`)
    == ["A $5 bet wins with probability [...] = $p$"]
  expect cards(`{{$HOME}} and {{$PATH}}`) == ["[...] and $PATH = $HOME", "$HOME and [...] = $PATH"]
}

// Two of these in the open are never math together, unless they're `for_hiding`.
table Term   | text: Str            | for_hiding: Bool {
  word       | "cost"               | false
  price      | "$5"                 | false
  variable   | "$HOME"              | false
  math       | `$x^{{2}}$`          | false
  open_brace | `$\left\{x\right.$`  | false
  displayed  | `$$ y_{{1}} :: z $$` | false
  code       | "`}} \{\{`"          | false
  late_price | "5$"                 | true
  process    | "$$"                 | true
}

test "just the phrases that were hidden make cards, whatever is in them or around them" (
  terms: List<(Term, Bool)>,
) {
  var words = List<Text>(), hidden = List<Text>()
  for (term, is_hidden) in terms {
    if is_hidden or term.for_hiding {
      words.push("\{\{{term.text}}}")
      _ = hidden.push_unique(term.text)
    } else {
      words.push(term.text)
    }
  }

  marked = read(words.join(" "), 1)
  expect marked.drafts.map(draft => copy draft.answer) == hidden and marked.warnings.is_empty()
}

const sentence = ["a", `{{`, "b", "c", `}}`, "::", `{{`, "d", `}}`, "e"]

test "comments change no card, wherever they are and whatever they say" (
  comments: [List<Scrap>?; 10],
) {
  var commented = ""
  for at, word in sentence {
    commented.add("{word} ")
    scraps = comments[at] else continue
    commented.add("<!-- {scraps.map(scrap => scrap.text).join("")} --> ")
  }

  expect read(commented, 1) == read(sentence.join(" "), 1)
}

test "a mark that makes no card gets a warning" {
  expect mistakes(":: a") == [:no_question]
  expect mistakes("a :::") == [:no_answer]
  expect mistakes(`a {{ }}`) == [:empty_phrase]
  expect mistakes(`a {{b and {{c}}`) == [:unclosed_phrase]
  expect cards(`a {{b and {{c}}`) == [`a {{b and [...] = c`]
}

table Inner  | text: Str     | has_colons: Bool {
  word       | "cost"        | false
  line_break | "\nmore"      | false
  one_way    | ":: a"        | true
  two_way    | "::: a"       | true
  wide_space | "a\u{a0}:: b" | true
  unspaced   | "a::b c:: d"  | false
  too_many   | ":::: a"      | false
  escaped    | `\:: a`       | false
  code       | "`a :: b`"    | false
  comment    | "<!-- :: -->" | false
  phrase     | `{{a}}`       | false
  hidden     | `{{a :: b}}`  | false
  fraction   | `\frac{a}{b}` | false
}

// Colons in a hidden phrase wouldn't be a mark even without the math.
table Setting | before: Str | after: Str | reads_colons: Bool | reads_math: Bool {
  prose       | "In US"     | " now"     | true               | true
  answer      | "Why? :: "  | ""         | true               | true
  phrase      | `It's {{`   | `}}`       | false              | true
  comment     | "<!-- "     | " -->"     | false              | false
  code        | "`` "       | " ``"      | false              | false
}

test "just the math that may be hiding a mark gets a warning" (
  setting: Setting,
  is_double: Bool,
  starts_with_digit: Bool,
  inner: List<Inner>,
) {
  if setting is :comment and inner.has(:comment) { return }  // Comments don't nest.
  dollars = if is_double { "$$" } else { "$" }
  start = if starts_with_digit { "20" } else { "x" }
  math = ([start] + inner.map(part => part.text)).join(" ")
  marked = read("{setting.before}{dollars}{math}{dollars}{setting.after}", 7)

  is_suspect = (setting.reads_colons and inner.any(part => part.has_colons))
    or (setting.reads_math and starts_with_digit and math.contains("\{\{"))
  expected = List.filled(Int(is_suspect and not is_double), (7, dollar_warning))
  expect marked.warnings.map(warning => (warning.line, warning.mistake.message)) == expected
  expect marked.drafts.size == Int(setting is :answer | :phrase)
}

table Money | text: Str {
  word      | "cost"
  price     | "$20"
  late      | "500$"
  currency  | "US$?"
  math      | "($p < .05$)"
  colons    | "::"
}

test "a question is never lost to single dollar signs without a warning" (words: List<Money>) {
  text = words.map(word => word.text).join(" ")
  marked = read(text, 1)
  if cards(text.replace("$", `\$`)).size > marked.drafts.size {
    expect marked.warnings.any(warning => warning.mistake.message == dollar_warning)
  }
}

test "a block lends its words without its marks or its answer" {
  expect read(`The {{Krebs}} cycle`, 1).title == "The Krebs cycle"
  expect read("enzyme ::: a catalyst", 1).title == "enzyme"
}

table Scrap | text: Str {
  newline   | "\n"
  space     | " "
  one_way   | " :: "
  two_way   | " ::: "
  open      | `{{`
  close     | `}}`
  brace     | `{`
  backtick  | "`"
  dollar    | "$"
  backslash | `\`
  word      | "é"
}

test "no card has a blank side" (scraps: List<Scrap>) {
  for draft in read(scraps.map(scrap => scrap.text).join(""), 1).drafts {
    expect not draft.question.is_blank() and not draft.answer.is_blank()
  }
}
