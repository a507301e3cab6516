// Writes notes whose cards are known beforehand. It uses nothing of the code that reads them.
import ./cards { Card, Place, Warning }
import ./marks { Kind }

// What a block says. Each N becomes the block's number, so that no two blocks are alike.
pub table Content | text: Str                                     | title: Str {
  prose           | "plain N words"                               | "plain N words"
  not_marks       | `no N $a :: b$ c::d \{{e}} \:: f`             | `no N $a :: b$ c::d \{{e}} \:: f`
  question        | "why N é? :: since N so"                      | "why N é?"
  definition      | "term N ::: its N sense"                      | "term N"
  phrases         | `a {{big N}} b {{wee N}}.`                    | "a big N b wee N."
  repeated        | `{{twin N}} and {{twin N}}`                   | "twin N and twin N"
  code            | "is `N :: u` <!-- v :: w --> ok :: `\{\{N}}`" | "is `N :: u` ok"
  both            | `how N :: by {{far N}}`                       | "how N"
  displayed       | "sum N :: $$x = y N$$"                        | "sum N"
  spaced_out      | "all N :: $$ x N $$"                          | "all N"
  numbers         | "(fig. 2) N :: 1953. Or 37. Or 1."            | "(fig. 2) N"
}

fn Content.sides(self) -> List<(Kind, Str, Str)> {
  match self {
    :prose | :not_marks => []
    :question => [(:question, "why N é?", "since N so")]
    :definition => [
      (:definition, "term N", "its N sense"),
      (:reverse_definition, "its N sense", "term N"),
    ]
    :phrases => [
      (:hidden_phrase, "a [...] b wee N.", "big N"),
      (:hidden_phrase, "a big N b [...].", "wee N"),
    ]
    :repeated => [(:hidden_phrase, "[...] and [...]", "twin N")]
    :code => [(:question, "is `N :: u` ok", "`\{\{N}}`")]
    :both => [(:question, "how N", "by far N"), (:hidden_phrase, "how N :: by [...]", "far N")]
    :displayed => [(:question, "sum N", "$$x = y N$$")]
    :spaced_out => [(:question, "all N", "$$ x N $$")]
    :numbers => [(:question, "(fig. 2) N", "1953. Or 37. Or 1.")]
  }
}

pub table Marker | text: Str | may_interrupt: Bool {
  dash           | "- "      | true
  star           | "* "      | true
  checkbox       | "+ [x] "  | true
  first          | "1. "     | true
  later          | "12) "    | false
}

// Stretches that hold no cards.
pub table Decoy | text: Str {
  fenced        | "```hs\n# no\nf :: Int\n\n- \{\{no}}\n```"
  nested_fence  | "~~~~\n~~~\nno :: no\n~~~~"
  inner_quote   | "```md\n> ```\n> no :: no\n> ```\n```"
  docstring     | "```py\n    ```\n    # no\n    \{\{no}}\n    ```\n```"
  loose_fence   | "```\nno :: no\n   ```"
  quoted        | "> ```\n> no :: no\n> ```"
  left_open     | "> ```\n> no :: no\n***"
  comment       | "<!-- no :: no\n\n# no\n-->"
  rule          | "***"
}

pub type Form =
  | heading(is_closed: Bool)
  | underlined
  | item(Marker)
  | paragraph
  | after_comment
  | glossary
  | decoy(Decoy)

pub type Depth = Int where 0 <= it < 4
pub type Wrap = Int where 0 <= it < 12

pub data Piece {
  form: Form,
  depth: Depth,  // a heading's level less one, or how many list items it's inside
  content: Content,
  wrap: Wrap,      // which space becomes a line break, if there are that many
  is_tight: Bool,  // there's no blank line above, if Markdown allows that
}

pub table LineEnd | text: Str {
  lf              | "\n"
  cr_lf           | "\r\n"
  cr              | "\r"
  space           | " \n"
  tab             | "\t\r\n"
}

pub table FrontMatter | text: Str                                | title: Str? {
  absent              | ""                                       | none
  untitled            | "---\nno :: no\n---"                     | none
  titled              | "---\ntitle: A_study\n---"               | "A_study"
  marked              | "---\nin:\n  title: no\ntitle: 'x ::  \{\{y}} \{\{'\n..." | `x :: {{y}} {{`
  folded              | "---\ntitle: >-\n  no\n\ntitle: no\n---" | none
}

pub data Style {
  has_tabs: Bool,
  is_quoted: Bool,
  has_byte_order_mark: Bool,
  front_matter: FrontMatter,
  line_end: LineEnd,
}

pub data Written { text: Text, cards: List<Card>, warnings: List<Warning> }

pub const dollar_warning = `a mark between dollar signs is read as math; write \$ for a dollar sign`

type Writer {
  file: Text,
  name: Text,
  indent: Text,
  lines: List<Text> = [],
  cards: List<Card> = [],
  warnings: List<Warning> = [],
  headings: List<Text?> = [],  // by level
  items: List<Text> = [],
  above: Form? = none,
}

// `name` is the name that the note should get from its file, if it has no title.
pub fn write(file: Str, name: Str, pieces: [Piece], style: Style) -> Written {
  front_matter = style.front_matter.text.lines().map(line => copy line)
  var writer = Writer {
    file,
    name: style.front_matter.title else name,
    indent: if style.has_tabs { "\t" } else { "    " },
    lines: front_matter,
  }

  for piece in pieces { writer.add(piece) }
  margin = if style.is_quoted { "> " } else { "" }
  lines = front_matter + writer.lines[front_matter.size..].map(line => "{margin}{line}")
  start = if style.has_byte_order_mark { "\u{feff}" } else { "" }
  Written {
    text: start + lines.join(style.line_end.text),
    cards: writer.cards,
    warnings: writer.warnings,
  }
}

fn Writer.add(edit self, piece: Piece) {
  if not piece.is_tight or @needs_blank_line(piece) { @lines.push("") }
  @above = piece.form
  match piece.form {
    :heading(is_closed) => {
      hashes = "#".repeat(piece.depth + 1)
      @add_heading(piece.depth, piece.content, "{hashes} ")
      if is_closed { @lines[@lines.size - 1].add(" {hashes}") }
    }
    :underlined => {
      @add_heading(piece.depth % 2, piece.content, "")
      @lines.push(["===", "---"][piece.depth % 2])
    }
    :item(marker) => {
      @items.truncate(piece.depth)
      title = @add_block(marker.text, piece.content, piece.wrap)
      @items.push(title)
    }
    :paragraph => {
      @items.truncate(piece.depth)
      _ = @add_block("", piece.content, piece.wrap)
    }
    :after_comment => {
      @items.truncate(piece.depth)
      @lines.push("{@margin()}<!-- no :: no")
      _ = @add_block(`{{no}} --> `, piece.content, none)
      @above = :paragraph
    }
    :glossary => {
      @items.truncate(piece.depth)
      for content in [Content.definition, :question] { _ = @add_block("", content, none) }
    }
    :decoy(decoy) => for line in decoy.text.lines() { @lines.push(@margin() + line) }
  }
}

fn Writer.needs_blank_line(self, piece: Piece) -> Bool {
  match piece.form {
    :heading(_) | :after_comment | :decoy(_) => false
    :item(marker) => {
      is_next_in_list = piece.depth < @items.size
      lines_up = @above is some(:paragraph | :glossary | :item(:later))  // as wide as an indent
      lines_up and not (marker.may_interrupt or is_next_in_list)
    }
    :underlined | :paragraph | :glossary => @above is some(:item(_) | :paragraph | :glossary)
  }
}

fn Writer.margin(self) -> Text { @indent.repeat(@items.size) }

fn Writer.add_heading(edit self, depth: Depth, content: Content, hashes: Str) {
  @items.clear()
  @headings.truncate(depth)
  @headings.grow_to(depth, none)
  title = @add_block(hashes, content, none)
  @headings.push(title)
}

// Writes a block and records its cards, none of whose parents show its answer. Returns its title.
fn Writer.add_block(edit self, marker: Str, content: Content, wrap: Wrap?) -> Text {
  line = @lines.size + 1
  number = "{line}n"
  parents = @headings.filter_map(title => copy title) + @items
  top: List<Text> = if @headings.first() is some(some(_)) { [] } else { [@name] }
  for (kind, question, answer) in content.sides() {
    @cards.push(Card {
      kind,
      context: (top + parents).join(" > "),
      question: question.replace("N", number),
      answer: answer.replace("N", number),
      place: Place { file: @file, parents },
      line,
    })
  }

  if content is :not_marks {
    @warnings.push(Warning { file: @file, line, message: dollar_warning })
  }

  // A hidden phrase on the line below some colons would be the next entry of a glossary.
  text = content.text.replace("N", number)
  words = text.words().list()
  if wrap is some(at) and 0 < at < words.size and content is not :both {
    @lines.push("{@margin()}{marker}{words[..at].join(" ")}")
    @lines.push("{@margin()}{" ".repeat(marker.size)}{words[at..].join("  ")}")
  } else {
    @lines.push("{@margin()}{marker}{text}")
  }

  content.title.replace("N", number)
}

// What a block may be inside, with what begins its first line and each later one.
pub table Container | opener: Str | margin: Str {
  bullet            | "- "        | "  "
  numbered          | "1. "       | "   "
  ticked            | "* [x] "    | "  "
  quote             | "> "        | "> "
}

pub type Nesting = List<Container> where it.size <= 4

// Later lines may begin below a checkbox, or past it.
pub fn nested(nesting: [Container], text: Str, is_past_checkbox: Bool) -> Text {
  opener = nesting.map(container => container.opener).join("")
  margin = nesting
    .map(each => each.margin.pad_end(if is_past_checkbox { each.opener.size } else { 0 }))
    .join("")
  opener + text.replace("\n", "\n{margin}")
}
