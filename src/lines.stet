// Says what one line of Markdown looks like, apart from the lines around it.

// A line's `text` is what's left of it without its indentation and its quote markers.
pub data Line { number: Int, indent: Int, quote_depth: Int, text: Str, written: Str }

// What's inside all of a line's list markers, indented to where it begins.
pub data Inner {
  line: Line,
  checkbox_width: Int,  // how much of that indentation is checkboxes
}

const tab_width = 4
const max_heading_level = 6
const digits = ascii_set("0123456789")

pub fn split_margin(number: Int, line: Str, max_depth: Int? = none) -> Line {
  var indent = 0, quote_depth = 0, at = 0
  while at < line.size {
    match line[at] {
      ' ' => indent += 1
      '\t' => indent += tab_width - indent % tab_width
      '>' if max_depth != quote_depth => {
        quote_depth += 1
        if line.get(at + 1) == ' ' { at += 1 }
      }
      else => break
    }

    at += 1
  }

  Line { number, indent, quote_depth, text: line[at..], written: line }
}

// Drops only so many quote markers, and leaves any others in the text.
pub fn Line.within(self, quote_depth: Int) -> Line { split_margin(@number, @written, quote_depth) }

// An item may begin with a quotation or with another item, so there may be several markers.
pub fn Line.past_markers(self) -> Inner {
  var line = self, checkbox_width = 0
  while item_text(line.text, may_be_wrapped: false) is some(content) {
    text = without_checkbox(content)
    rest = split_margin(@number, text)
    checkbox_width += content.size - text.size
    line.indent += line.text.size - text.size + rest.indent
    line.quote_depth += rest.quote_depth
    line.text = rest.text
  }

  Inner { line, checkbox_width }
}

pub fn heading(text: Str) -> (Int, Str)? {
  level = text.skip(0, "#")
  if not (1 <= level <= max_heading_level) { return none }
  title = try after_marker(text, level)

  // Closing hashes are dropped, but not the one in "C#".
  bare = title.trim_end_chars("#")
  (level, if bare.is_empty() or bare.ends_with(" ") { bare.trim_end() } else { title })
}

pub fn underline_level(text: Str) -> Int? {
  if text.size < 2 { return none }
  if text.skip(0, "=") == text.size { 1 } else if text.skip(0, "-") == text.size { 2 } else { none }
}

// A horizontal rule, or the row of colons that ends one of Pandoc's divisions.
pub fn is_divider(text: Str) -> Bool {
  ["-", "*", "_", ":"].any(mark => {
    text.starts_with(mark) and text.count(mark) >= 3 and text.replace(mark, "").is_blank()
  })
}

// The first line of a quote such as "> [!note] Title".
pub fn is_callout_title(line: Line) -> Bool { line.quote_depth > 0 and line.text.starts_with("[!") }

pub fn may_wrap(line: Line) -> Bool {
  not (line.text.is_empty() or is_divider(line.text) or is_callout_title(line))
    and heading(line.text) is none
}

pub fn is_item(line: Line) -> Bool { item_text(line.text, may_be_wrapped: false) is not none }

// Returns what follows a list item's marker.
pub fn item_text(text: Str, may_be_wrapped: Bool) -> Str? {
  if text.get(0) is some('-' | '*' | '+') { return after_marker(text, 1) }
  number_size = text.skip(0, digits)
  if number_size == 0 or text.get(number_size) is not some('.' | ')') { return none }
  item = try after_marker(text, number_size + 1)

  // A wrapped sentence may put "2019." at the start of a line, or "1." on a line of its own.
  starts_list = text[..number_size] == "1" and not item.is_empty()
  if starts_list or not may_be_wrapped { item } else { none }
}

// Ticking an item doesn't reword its card.
pub fn without_checkbox(item: Str) -> Str {
  item.strip_prefix("[ ] ") else item.strip_prefix("[x] ") else item.strip_prefix("[X] ") else item
}

// A marker only counts if a space or the end of the line follows it.
fn after_marker(text: Str, marker_size: Int) -> Str? {
  if text.get(marker_size) is some(next) and not next.is_space() { return none }
  text[marker_size..].trim_start()
}
