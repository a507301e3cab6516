// Splits a Markdown note into headings, list items and paragraphs, and finds what each is under.
import ./lines { Inner, Line, heading, is_callout_title, is_divider, is_item, item_text, may_wrap }
import ./lines { split_margin, underline_level, without_checkbox }
import ./tokens

// A heading, a list item or a paragraph. Its text has a "\n" wherever the note has a line break,
// and `parent` is the position of the heading or list item that it's directly under.
pub data Block { line: Int, text: Text, parent: Size?, is_under_top_heading: Bool }

pub data Outline {
  front_matter: List<Text> = [],  // its lines, with the two that open and close it
  blocks: List<Block> = [],
  unclosed_line: Int? = none,  // where code or a comment begins that runs to the note's end
}

// A heading with its level, or a list item with its indentation.
type Ancestor { depth: Int, block: Size }

// A stretch of lines that holds no cards, with where it was opened. If its quotation begins a list
// item, a line with less indentation than `margin` has left both.
type Verbatim { line: Int, column: Int, quote_depth: Int, margin: Int, kind: VerbatimKind }
type VerbatimKind = code(fence: Text) | comment

// What the last block is, if the next line may continue it. An item's wrapped lines are indented
// to line up with its checkbox or with its words, and may repeat the quote markers before those.
type OpenBlock = paragraph | item(wrap_indents: List<Int>, quote_depth: Int)

type Reader {
  blocks: List<Block> = [],
  headings: List<Ancestor> = [],
  items: List<Ancestor> = [],
  open: OpenBlock? = none,
  verbatim: Verbatim? = none,
  quote_depth: Int = 0,
  math: Formula = Formula {},      // between two $$, "+ " begins no list item, and ">" no quotation
  table_quote_depth: Int? = none,  // if the last line was in a table
}

// Displayed math. Its lines lose only the markers of the quotations that it's in.
type Formula { last_line: Int = 0, quote_depth: Int = 0 }

const max_fence_indent = 3
const table_rule_bytes = ascii_set("-|: \t")

pub fn parse(note: Str) -> Outline {
  text = note.replace("\r\n", "\n").replace("\r", "\n")
  lines = text.lines().map(line => line.trim_end())
  split = List.filled_by(lines.size, at => split_margin(at + 1, lines[at]))
  front_matter = lines[..front_matter_size(lines)].map(line => copy line)
  var reader = Reader {}
  for at in front_matter.size..split.size { reader.add(split[at], below: split[at + 1..]) }
  Outline { front_matter, blocks: reader.blocks, unclosed_line: reader.verbatim?.line }
}

// Returns how many lines the YAML at the top takes. A rule with a blank line below isn't YAML.
fn front_matter_size(lines: [Str]) -> Size {
  ["---", second, ..] = lines else return 0
  if second.is_empty() { return 0 }
  end = lines[1..].find_where(line => line is "---" | "...") else return 0
  end + 2
}

fn Reader.add(edit self, line: Line, below: [Line]) {
  if @verbatim is some(verbatim) {
    end = verbatim.end_in(line) else return
    @verbatim = none
    return @add(Line { ..line, text: line.text[end..].trim_start() }, below)
  }

  if @is_in_math(line) and @open is not none { return @add_prose(line.within(@math.quote_depth)) }
  if @table_quote_depth is some(depth) and @continues_table(line, depth) {
    return @add_prose(line.within(depth))
  }

  @table_quote_depth = table_headed_by(line, below)
  if @table_quote_depth is not none { return @add_table_header(line) }

  @math = math_opened_by(line, below) else Formula {}

  if @begins_quotation(line) { @open = none }
  @quote_depth = line.quote_depth

  if @open == :paragraph and underline_level(line.text) is some(level) {
    title = @blocks.pop() else panic("an open paragraph is the last block")
    @add_heading(title.line, level, title.text)
  } else if line.text.is_empty() or is_divider(line.text) {
    @open = none
  } else if heading(line.text) is some((level, title)) {
    @add_heading(line.number, level, title)
  } else if item_text(line.text, may_be_wrapped: @lines_up(line)) is some(text) {
    @add_item(line, text)
  } else if opens_verbatim(line) is some(verbatim) {
    @verbatim = verbatim
    @open = none
  } else {
    @add_prose(line)
  }
}

fn Reader.is_in_math(self, line: Line) -> Bool { line.number <= @math.last_line }

// A heading or a list item ends a table, unless its marker is a whole cell, as in "- | none".
fn Reader.continues_table(self, line: Line, quote_depth: Int) -> Bool {
  row = line.within(quote_depth)
  if row.quote_depth < quote_depth or not may_be_row(row) { return false }
  words = heading(row.text)?.1 else item_text(row.text, may_be_wrapped: false) else return true
  words.starts_with("|") and @is_in_items(row)
}

// A table may begin on an item's first line.
fn Reader.add_table_header(edit self, line: Line) {
  content = item_text(line.text, may_be_wrapped: false) else return @add_prose(line)
  @add_item(line, content)
  @open = none
}

fn Reader.begins_quotation(self, line: Line) -> Bool {
  if @open is some(:item(_, quote_depth)) and @is_in_items(line) {
    return line.quote_depth > quote_depth
  }

  line.quote_depth > @quote_depth
}

fn Reader.is_in_items(self, line: Line) -> Bool { @items.all(item => item.depth < line.indent) }

fn Reader.lines_up(self, line: Line) -> Bool {
  match @open {
    // A line that's back at the margin of a list has left the paragraph in that list's item.
    some(:paragraph) => @is_in_items(line)
    some(:item(wrap_indents, _)) => wrap_indents.has(line.indent)
    none => false
  }
}

fn Reader.add_heading(edit self, line: Int, level: Int, title: Str) {
  @items.clear()
  close_from(edit @headings, level)
  block = @add_block(line, title)
  @headings.push(Ancestor { depth: level, block })
  @open = none
}

fn Reader.add_item(edit self, line: Line, content: Str) {
  Inner { line: inner, checkbox_width } = line.past_markers()
  close_from(edit @items, line.indent)
  is_quoted = inner.quote_depth > line.quote_depth
  @verbatim = opens_verbatim(inner, margin: if is_quoted { line.indent + 1 } else { 0 })
  block = @add_block(line.number, if @verbatim is none { without_checkbox(content) } else { "" })
  @items.push(Ancestor { depth: line.indent, block })
  quote_depth = if may_wrap(inner) { inner.quote_depth } else { line.quote_depth }
  wrap_indents: List<Int> = [inner.indent - checkbox_width, inner.indent]
  @open = if @verbatim is none { :item(wrap_indents, quote_depth) } else { none }
}

fn Reader.add_prose(edit self, line: Line) {
  stands_alone = @table_quote_depth is not none
    or (not @is_in_math(line) and (has_outer_bars(line.text) or is_callout_title(line)))
  if @open is not none and not stands_alone {
    @blocks[@blocks.size - 1].text.add("\n{line.text}")
    return
  }

  close_from(edit @items, line.indent)
  _ = @add_block(line.number, line.text)
  @open = if stands_alone { none } else { :paragraph }
}

fn Reader.add_block(edit self, line: Int, text: Str) -> Size {
  parent = @items.last()?.block else @headings.last()?.block
  is_under_top_heading = @headings.first()?.depth == 1
  @blocks.push(Block { line, text, parent, is_under_top_heading })
  @blocks.size - 1
}

fn close_from(edit ancestors: List<Ancestor>, depth: Int) {
  while ancestors.last() is some(last) and last.depth >= depth { _ = ancestors.pop() }
}

// Such a line is taken for a table's row even if there's no row of dashes.
fn has_outer_bars(text: Str) -> Bool { text.starts_with("|") and text.ends_with("|") }

// If a row of dashes and bars makes this line a table's header, returns the table's quote depth.
fn table_headed_by(line: Line, below: [Line]) -> Int? {
  rule = try below.first()
  is_rule = rule.text.skip(0, table_rule_bytes) == rule.text.size
    and rule.text.has('-')
    and rule.text.has('|')
  if not is_rule { return none }
  header = line.past_markers().line
  if may_be_row(header) and header.quote_depth >= rule.quote_depth {
    rule.quote_depth
  } else {
    none
  }
}

fn may_be_row(line: Line) -> Bool { line.text.has('|') and opens_verbatim(line) is none }

// A $$ only opens math if another closes it within the same paragraph or list item.
fn math_opened_by(opener: Line, below: [Line]) -> Formula? {
  if not tokens.has_unpaired_dollars(opener.text) { return none }
  margin = if is_item(opener) { opener.indent + 1 } else { opener.indent }
  quote_depth = opener.past_markers().line.quote_depth
  for each in below {
    line = each.within(quote_depth)
    ends_block = line.text.is_empty()
      or heading(line.text) is not none
      or verbatim_opened_by(each.text) is not none  // even in a further quotation
      or (is_item(line) and line.indent < margin)
    if ends_block { return none }
    if tokens.has_unpaired_dollars(line.text) {
      return Formula { last_line: line.number, quote_depth }
    }
  }

  none
}

fn opens_verbatim(line: Line, margin: Int = 0) -> Verbatim? {
  kind = try verbatim_opened_by(line.text)
  Verbatim { line: line.number, column: line.indent, quote_depth: line.quote_depth, margin, kind }
}

fn verbatim_opened_by(text: Str) -> VerbatimKind? {
  ticks = text.skip(0, "`")
  tildes = text.skip(0, "~")
  if ticks >= 3 and not text[ticks..].has('`') { return :code(text[..ticks]) }
  if tildes >= 3 { return :code(text[..tildes]) }
  if text.starts_with("<!--") and not text.contains("-->") { return :comment }
  none
}

// Returns the position just after what closes this, or none if it's not on this line.
fn Verbatim.end_in(self, line: Line) -> Size? {
  match @kind {
    // Code ends with the quote that it's in.
    :code(_) if line.quote_depth < @quote_depth or line.indent < @margin => 0
    :code(fence) => {
      is_fence = line.text.starts_with(fence) and line.text.bytes.all(byte => byte == fence[0])
      is_nested = line.quote_depth > @quote_depth or line.indent > @column + max_fence_indent
      if is_fence and not is_nested { line.text.size } else { none }
    }
    :comment => "-->".size + try line.text.find_bytes("-->")
  }
}
