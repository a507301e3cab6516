// Works out what a reader sees of some Markdown once it's displayed.
import html
import unicode
import ./tex
import ./tokens { math_end, step_over, evened }

// A space in code, in math or in a link's address doesn't end a word.
pub data Word { written: Text, seen: Text }

// Some markup, with what's displayed in its place and the position just after it.
type Markup { seen: Text = "", end: Size }

const markup_starts = ascii_set(`\&<%![]{=~^$`)
const wiki_target_ends = ascii_set("[]|")
const name_bytes = ascii_set_where(byte => byte is 'a'..='z' | 'A'..='Z' | '0'..='9' | '-')

// Square brackets, backticks and the marks of emphasis stay, since `spelling.loose` ignores them.
pub fn visible(text: Str) -> Text {
  if text.find_in(markup_starts) is none { return text }
  evened(words(text).map(word => copy word.seen).join(" "))
}

// Splits text that's been through `evened`.
pub fn words(text: Str) -> List<Word> {
  var found = List<Word>(), seen = "", word_start = 0, plain_start = 0, at = 0
  while at <= text.size {
    if at == text.size or text[at] == ' ' {
      found.push(Word { written: text[word_start..at], seen: seen + text[plain_start..at] })
      seen.clear()
      at += 1
      word_start = at
      plain_start = at
    } else if markup_at(text, at) is some(markup) {
      seen.add(text[plain_start..at] + markup.seen)
      at = markup.end
      plain_start = at
    } else {
      at = step_over(text, at)
    }
  }

  found
}

fn markup_at(text: Str, at: Size) -> Markup? {
  if not markup_starts.has(text[at]) { return none }
  rest = text[at..]
  match text[at] {
    '\\' => escape_at(text, at)
    '&' => entity_at(text, at)
    '$' => math_end(text, at).map(end => Markup { seen: tex.displayed(text[at..end]), end })
    '<' if rest.starts_with("<!--") => Markup { end: try end_of("-->", text, at + 2) }
    '<' => tag_at(text, at)
    '%' if rest.starts_with("%%") => Markup { end: try end_of("%%", text, at + 2) }
    '!' if rest.starts_with("![") => Markup { end: at + 1 }
    '[' if rest.starts_with("[^") => Markup { end: try end_of("]", text, at) }
    '[' if rest.starts_with("[[") => wiki_target_at(text, at)
    ']' => Markup { seen: "]", end: try address_end(text, at + 1) }
    '{' if is_attribute(rest) => Markup { end: try end_of("}", text, at) }
    '^' if is_block_id(text, at) => Markup { end: text.size }
    '=' if rest.starts_with("==") => delimiter_at(text, at, 2)
    '~' if rest.starts_with("~~") => delimiter_at(text, at, 2)
    '~' | '^' => delimiter_at(text, at, 1)
    else => none
  }
}

fn end_of(closer: Str, text: Str, from: Size) -> Size? {
  from + closer.size + try text.bytes[from..].find_bytes(closer)
}

// A backslash that ended a line is a line break.
fn escape_at(text: Str, at: Size) -> Markup? {
  next = text.get(at + 1) else ' '
  if next == ' ' { return Markup { end: at + 1 } }
  if next > 127 or not unicode.is_punctuation_or_symbol(Char(next)) { return none }
  Markup { seen: text[at + 1..at + 2], end: at + 2 }
}

fn entity_at(text: Str, at: Size) -> Markup? {
  name_end = text.skip(if text.get(at + 1) == '#' { at + 2 } else { at + 1 }, name_bytes)
  if text.get(name_end) != ';' { return none }
  Markup { seen: html.unescape(text[at..name_end + 1]), end: name_end + 1 }
}

// An HTML tag, or an address such as <https://example.org>. There's neither in "a < b > c".
fn tag_at(text: Str, at: Size) -> Markup? {
  name_start = if text.get(at + 1) == '/' { at + 2 } else { at + 1 }
  if not (try text.get(name_start)).is_letter() { return none }
  name_end = text.skip(name_start, name_bytes)
  end = try end_of(">", text, name_end)
  if text[name_end] is not ' ' | '/' | '>' { return Markup { seen: text[at + 1..end - 1], end } }
  Markup { seen: if text[name_start..name_end].lower_ascii() == "br" { " " } else { "" }, end }
}

// Only the label of [[target|label]] is displayed.
fn wiki_target_at(text: Str, at: Size) -> Markup? {
  bar = at + 2 + try text[at + 2..].find_in(wiki_target_ends)
  if text[bar] != '|' or not text[bar..].contains("]]") { return none }
  Markup { seen: "[[", end: bar + 1 }
}

// What follows a link's label: (an address), whose parentheses may nest, or [a reference].
fn address_end(text: Str, start: Size) -> Size? {
  if text.get(start) == '[' and text.get(start + 1) != '[' { return end_of("]", text, start) }
  if text.get(start) != '(' { return none }
  var depth = 0, at = start
  while at < text.size {
    match text[at] {
      '\\' => at += 1
      '(' => depth += 1
      ')' if depth == 1 => return at + 1
      ')' => depth -= 1
      else => {}
    }

    at += 1
  }

  none
}

// Pandoc's {#id} and {.class}.
fn is_attribute(text: Str) -> Bool {
  text.get(1) is some('#' | '.') and text.get(2) is some(first) and first.is_letter()
}

// Obsidian ends a paragraph with one, such as ^a1b2c3, when something links to it.
fn is_block_id(text: Str, at: Size) -> Bool {
  at > 0 and text[at - 1] == ' ' and at + 1 < text.skip(at + 1, name_bytes) == text.size
}

// Highlights, strikes, subscripts and superscripts touch their text, and "a == b" has none.
fn delimiter_at(text: Str, at: Size, size: Size) -> Markup? {
  end = at + size
  stands_alone = (at == 0 or text[at - 1] == ' ') and (end == text.size or text[end] == ' ')
  Markup { seen: if stands_alone { text[at..end] } else { "" }, end }
}
