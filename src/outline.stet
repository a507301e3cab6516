// Splits a Markdown note into headings, list items and paragraphs, and finds what each is under.
import ./formulas
import ./lines { Inner, Line, heading, is_callout_title, is_divider, item_text, may_wrap }
import ./lines { split_margin, underline_level, without_checkbox }
import ./tables
import ./verbatim { Verbatim }

// A heading, a list item or a paragraph. Its text has a "\n" wherever the note has a line break,
// and `parent` is the position of the heading or list item that it's directly under.
pub data Block { line: Int, text: Text, parent: Size?, is_under_top_heading: Bool }

pub data Outline {
  front_matter: List<Text> = [],  // its lines, with the two that open and close it
  blocks: List<Block> = [],
  unclosed_line: Int? = none,  // where code or a comment begins that runs to the note's end
}

// A heading with its level, or a list item with its indentation.
type Ancestor { depth: Int, block: Size }

// The last block, while the next line may continue it. A formula's further lines aren't `latest`.
type OpenBlock { kind: OpenKind, latest: Line }
type OpenKind = paragraph | item(first: Line, inner: Inner)

// A table, a formula, code or a comment is read to its end in one go, so the reader never has to
// remember that it's inside one.
type Reader {
  lines: List<Line>,
  next: Size,  // the position of the first line that hasn't been read
  blocks: List<Block> = [],
  headings: List<Ancestor> = [],
  items: List<Ancestor> = [],
  open: OpenBlock? = none,
  unclosed_line: Int? = none,
}

pub fn parse(note: Str) -> Outline {
  text = note.replace("\r\n", "\n").replace("\r", "\n")
  written = text.lines().map(line => line.trim_end())
  front_matter = written[..front_matter_size(written)].map(line => copy line)
  var reader = Reader {
    lines: List.filled_by(written.size, at => split_margin(at + 1, written[at])),
    next: front_matter.size,
  }

  while reader.next < reader.lines.size { reader.read_on() }
  Outline { front_matter, blocks: reader.blocks, unclosed_line: reader.unclosed_line }
}

// Returns how many lines the YAML at the top takes. A rule with a blank line below isn't YAML.
fn front_matter_size(written: [Str]) -> Size {
  ["---", second, ..] = written else return 0
  if second.is_empty() { return 0 }
  end = written[1..].find_where(line => line is "---" | "...") else return 0
  end + 2
}

// Reads the next line, and the rest of whatever it opens.
fn Reader.read_on(edit self) {
  line = @lines[@next]
  @next += 1

  // A table goes first, since its header may look like a heading, and a cell may have a $$.
  if @lines.get(@next) is some(below) and tables.is_header(line, below) {
    return @read_table(line, dashes: below)
  }

  formula = formulas.opened_by(line, @lines[@next..])
  @add(line, opens_formula: formula is not none)

  // Only a block that can wrap takes in the formula's lines, so a heading doesn't.
  if formula is some(further) and @open is not none {
    for text in further { @extend_block(text) }
    @next += further.size
  }
}

fn Reader.read_table(edit self, header: Line, dashes: Line) {
  from header

  // A table may begin on an item's first line, and its rows are then below that item.
  if item_text(header.text, may_be_wrapped: false) is some(content) {
    @add_item(header, content)
    @open = none
  } else {
    @add_alone(header)
  }

  while @lines.get(@next) is some(line) and tables.next_row(line, dashes, @margin()) is some(row) {
    @add_alone(row)
    @next += 1
  }
}

// Leaves whatever follows the end of the code or comment to be read next, as a line of its own.
fn Reader.skip(edit self, stretch: Verbatim) {
  @open = none
  while edit @lines.get(@next) is some(line) {
    if stretch.end_in(line) is some(end) {
      line.text = line.text[end..].trim_start()
      return
    }

    @next += 1
  }

  @unclosed_line = stretch.opener.number
}

// The first case that fits wins. So "---" below a paragraph is an underline and not a divider,
// "* * *" is a divider and not an item, and only a line that's nothing else continues a block.
fn Reader.add(edit self, line: Line, opens_formula: Bool) {
  from line

  if @begins_quotation(line) { @open = none }

  if @open?.kind is some(:paragraph) and underline_level(line.text) is some(level) {
    title = @blocks.pop() else panic("an open paragraph is the last block")
    @add_heading(title.line, level, title.text)
  } else if line.text.is_empty() or is_divider(line.text) {
    @open = none
  } else if heading(line.text) is some((level, title)) {
    @add_heading(line.number, level, title)
  } else if item_text(line.text, may_be_wrapped: @lines_up(line)) is some(content) {
    @add_item(line, content)
  } else if verbatim.opened_by(line) is some(stretch) {
    @skip(stretch)
  } else if not opens_formula and stands_alone(line) {
    @add_alone(line)
  } else {
    @add_prose(line)
  }
}

fn stands_alone(line: Line) -> Bool {
  tables.is_row(line, has_dashes: false) or is_callout_title(line)
}

// Says whether the line is quoted more deeply than the open block, which it then ends.
fn Reader.begins_quotation(self, line: Line) -> Bool {
  if line.quote_depth == 0 { return false }
  open = @open else return false
  quoted_like = match open.kind {
    // Within an item, wrapped lines may repeat the quote markers that come before its words.
    :item(first, inner) if line.indent >= @margin() => {
      if may_wrap(inner.line) { inner.line } else { first }
    }
    else => open.latest
  }

  line.quote_depth > quoted_like.quote_depth
}

// Says whether the line is indented as a wrapped line of the open block would be.
fn Reader.lines_up(self, line: Line) -> Bool {
  open = @open else return false
  match open.kind {
    // A line that's back at the margin of a list has left the paragraph in that list's item.
    :paragraph => line.indent >= @margin()

    // An item's wrapped lines begin below its words, or below its checkbox.
    :item(_, inner) => {
      line.indent == inner.line.indent or line.indent == inner.line.indent - inner.checkbox_width
    }
  }
}

// The least indentation that a line needs to be inside all of the current list items.
fn Reader.margin(self) -> Int {
  if @items.last() is some(item) { item.depth + 1 } else { 0 }
}

fn Reader.add_heading(edit self, line: Int, level: Int, title: Str) {
  @items.clear()
  close_from(edit @headings, level)
  block = @add_block(line, title)
  @headings.push(Ancestor { depth: level, block })
  @open = none
}

fn Reader.add_item(edit self, line: Line, content: Str) {
  from line

  inner = line.past_markers()
  is_quoted = inner.line.quote_depth > line.quote_depth
  opened = verbatim.opened_by(inner.line, margin: if is_quoted { line.indent + 1 } else { 0 })
  close_from(edit @items, line.indent)
  block = @add_block(line.number, if opened is none { without_checkbox(content) } else { "" })
  @items.push(Ancestor { depth: line.indent, block })
  match opened {
    some(stretch) => @skip(stretch)
    none => @open = OpenBlock { kind: :item(line, inner), latest: line }
  }
}

// Continues the open block, or else begins a paragraph.
fn Reader.add_prose(edit self, line: Line) {
  from line

  if edit @open is some(open) {
    open.latest = line
    @extend_block(line.text)
  } else {
    @add_alone(line)
    @open = OpenBlock { kind: :paragraph, latest: line }
  }
}

// Adds a block that has just this line.
fn Reader.add_alone(edit self, line: Line) {
  close_from(edit @items, line.indent)
  _ = @add_block(line.number, line.text)
  @open = none
}

fn Reader.add_block(edit self, line: Int, text: Str) -> Size {
  parent = @items.last()?.block else @headings.last()?.block
  is_under_top_heading = @headings.first()?.depth == 1
  @blocks.push(Block { line, text, parent, is_under_top_heading })
  @blocks.size - 1
}

fn Reader.extend_block(edit self, text: Str) { @blocks[@blocks.size - 1].text.add("\n{text}") }

fn close_from(edit ancestors: List<Ancestor>, depth: Int) {
  while ancestors.last() is some(last) and last.depth >= depth { _ = ancestors.pop() }
}
