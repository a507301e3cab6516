// Splits a block's text into marks and the words between them.
import unicode

pub table Separator | spelling: Str {
  one_way           | "::"
  two_way           | ":::"
}

pub type Token =
  | words(Text)
  | hidden(Text)
  | separator(Separator)
  | unclosed
  | mark_in_math  // has no text, and follows the token that has the math

// Code, math or a hidden phrase that wraps counts as part of the line where it begins.
pub data Line { number: Int, tokens: List<Token> = [] }

// Something that was found in the text, and the position just after it.
type Found { token: Token, end: Size, has_mark_in_math: Bool = false }

pub fn scan(block: Str, first_line: Int) -> List<Line> {
  var lines = List<Line>(), line = Line { number: first_line }
  var at = 0, words_start = 0, line_start = 0
  while at < block.size {
    if block[at] == '\n' {
      at += 1
      line.tokens.push(:words(block[words_start..at]))
      number = line.number + block[line_start..at].count("\n")
      lines.push(replace(edit line, Line { number }))
      words_start = at
      line_start = at
    } else if (token_at(block, at) else suspect_math_at(block, at)) is some(found) {
      line.tokens.push(:words(block[words_start..at]))
      line.tokens.push(found.token)
      if found.has_mark_in_math { line.tokens.push(:mark_in_math) }
      at = found.end
      words_start = at
    } else {
      at = step_over(block, at)
    }
  }

  line.tokens.push(:words(block[words_start..]))
  lines.push(line)
  lines
}

fn token_at(text: Str, at: Size) -> Found? {
  match text[at] {
    ':' => separator_at(text, at)
    '{' => phrase_at(text, at)
    '<' => comment_at(text, at)
    else => none
  }
}

// A comment adds no words to a card, and a mark in one makes no card.
fn comment_at(text: Str, at: Size) -> Found? {
  if not text.bytes[at..].starts_with("<!--") { return none }
  Found { token: :words(""), end: at + 3 + try text[at..].find_bytes("-->") }
}

// A separator needs space on both sides, so std::vector has none.
fn separator_at(text: Str, at: Size) -> Found? {
  var before = text[..at]
  if before.next_back() is some(previous) and not previous.is_space() { return none }
  end = text.skip(at, ":")
  var after = text[end..]
  if after.next_char() is some(next) and not next.is_space() { return none }
  separator = try Separator.all.first_where(each => each.spelling.size == end - at)
  Found { token: :separator(separator), end }
}

// Single braces may nest in a phrase, as in {{the set {1, 2}}}.
fn phrase_at(text: Str, at: Size) -> Found? {
  if not text.bytes[at..].starts_with("\{\{") { return none }
  start = at + 2
  var phrase = "", words_start = start, end = start, depth = 0, has_mark_in_math = false
  while end < text.size {
    if depth == 0 and text.bytes[end..].starts_with("}}") {
      phrase.add(text[words_start..end])
      return Found { token: :hidden(evened(phrase)), end: end + 2, has_mark_in_math }
    }

    if comment_at(text, end) is some(comment) {
      phrase.add(text[words_start..end])
      end = comment.end
      words_start = end
      continue
    }

    if text.bytes[end..].starts_with("\{\{") { break }
    if text[end] == '{' { depth += 1 }
    if text[end] == '}' and depth > 0 { depth -= 1 }

    // Colons in a phrase are never a mark, so only braces make its math suspect.
    if single_math_end(text, end) is some(close) and is_price_before_phrase(text[end..close]) {
      has_mark_in_math = true
    }

    end = step_over(text, end)
  }

  Found { token: :unclosed, end: start }
}

// Finds math that may only be two dollar signs in prose, with a mark between them.
fn suspect_math_at(text: Str, at: Size) -> Found? {
  end = try single_math_end(text, at)
  math = text[at..end]
  if not (is_price_before_phrase(math) or has_separator(text, at + 1, end - 1)) { return none }
  Found { token: :words(math), end, has_mark_in_math: true }
}

fn single_math_end(text: Str, at: Size) -> Size? {
  if text[at] == '$' and text.get(at + 1) != '$' { math_end(text, at) } else { none }
}

// Real math has doubled braces too, but seldom begins with a digit.
fn is_price_before_phrase(math: Str) -> Bool { math[1].is_digit() and math.contains("\{\{") }

fn has_separator(text: Str, start: Size, end: Size) -> Bool {
  var at = start
  while at < end {
    found = token_at(text, at)
    if found?.token is some(:separator(_)) { return true }
    at = found?.end else step_over(text, at)
  }

  false
}

// Returns the position after one byte, or after all of an escape, some code or some math, since
// nothing in those is a mark.
pub fn step_over(text: Str, at: Size) -> Size {
  match text[at] {
    '\\' if text.get(at + 1) is some('\\' | '`' | '$' | '{' | '}') => at + 2
    '`' => code_end(text, at)
    '$' => math_end(text, at) else at + 1
    else => at + 1
  }
}

// Says whether a line has a $$ that may open or close math on another line.
pub fn has_unpaired_dollars(line: Str) -> Bool {
  var at = 0
  while at < line.size {
    if line.bytes[at..].starts_with("$$") and math_end(line, at) is none { return true }
    at = step_over(line, at)
  }

  false
}

// Code ends at as many backticks as it began with. Without those, it's only some backticks.
fn code_end(text: Str, at: Size) -> Size {
  opened = text.skip(at, "`")
  var from = opened
  while text.bytes[from..].find('`') is some(offset) {
    start = from + offset
    from = text.skip(start, "`")
    if from - start == opened - at { return from }
  }

  opened
}

// This is Pandoc's rule, by which "$5 or $6" is no math.
pub fn math_end(text: Str, at: Size) -> Size? {
  first = try text.get(at + 1)
  if first == '$' { return 2 + try math_closer(text, at + 2, "$$") }
  close = try math_closer(text, at + 1, "$")
  is_price = text.get(close + 1) is some(next) and next.is_digit()
  if first.is_space() or text[close - 1].is_space() or is_price { none } else { close + 1 }
}

// The braces in math are balanced, so it can't run into a hidden phrase or out of one.
fn math_closer(text: Str, start: Size, closer: Str) -> Size? {
  var depth = 0, at = start
  while at < text.size {
    match text[at] {
      '\\' => at += 1
      '{' => depth += 1
      '}' if depth == 0 => return none
      '}' => depth -= 1
      '$' if text[at..].starts_with(closer) => return if depth == 0 { at } else { none }
      else => {}
    }

    at += 1
  }

  none
}

// Spacing, wrapping and the way that an accent was typed aren't part of a card's wording.
pub fn evened(text: Str) -> Text { unicode.nfc(unicode.words(text).join(" ")) }
