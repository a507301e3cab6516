// Finds an answer's core, which is what's left without its article and the asides at its end.
import ./markup { Word }
import ./tokens { evened }

const articles = ["the", "a", "an"]

// Returns the core of the answer as it's written and as it's displayed. Either is left out if
// there's nothing to take away, or if nothing remains.
pub fn cores_of(answer: Str) -> List<Text> {
  var cores = List<Text>()
  for form in [answer, undressed(answer)] {
    core = without_article(without_asides(form))
    if core != form and not core.is_empty() { _ = cores.push_unique(core) }
  }

  cores
}

fn without_article(text: Str) -> Str {
  (first, rest) = text.cut(' ')
  if articles.any(article => first.equals_no_case_ascii(article)) { rest else "" } else { text }
}

fn without_asides(text: Str) -> Str {
  var rest = text
  while before_aside(rest.trim_suffix(".").trim_end()) is some(shorter) { rest = shorter }
  rest
}

// If the text ends in a space and a [@citation], a #hashtag or a (remark), returns what's before.
fn before_aside(text: Str) -> Str? {
  (before, aside) = try last_part(text)
  is_hashtag = aside.starts_with("#") and aside != "#"
  is_remark = aside.starts_with("(") and aside.ends_with(")")
  is_citation = aside.starts_with("[@") and aside.ends_with("]")
  if is_hashtag or is_remark or is_citation { before.strip_suffix(" ") } else { none }
}

// Splits off the brackets that the text ends in, or else its last word.
fn last_part(text: Str) -> (Str, Str)? {
  start = match try text.bytes.last() {
    ')' => try opener_of_last(text, '(', ')')
    ']' => try opener_of_last(text, '[', ']')
    else => 1 + try text.find_last(' ')
  }

  (text[..start], text[start..])
}

// Finds the bracket that the text's last byte closes.
fn opener_of_last(text: Str, opener: u8, closer: u8) -> Size? {
  var depth = 0
  for at, byte in reverse text.bytes {
    if byte == closer { depth += 1 }
    if byte == opener { depth -= 1 }
    if depth == 0 { return at }
  }

  none
}

// What's displayed, without the emphasis, backticks, quotes and links' brackets that `markup`
// leaves around words. Any square brackets but a citation's may be a link's. A lone mark, as in
// "A* search", is no emphasis.
fn undressed(answer: Str) -> Text {
  seen = markup.words(answer).map(as_typeset).join(" ")
  paired = ["*", "_", "`"].filter(mark => seen.count(mark) > 1).join("")
  var plain = "", rest = seen[..], brackets_shown = List<Bool>()
  while rest.next_char() is some(char) {
    if char == '[' { brackets_shown.push(rest.starts_with("@")) }
    is_shown = match char {
      '[' => rest.starts_with("@")
      ']' => brackets_shown.pop() == true
      '*' | '_' | '`' => not paired.chars.has(char)
      '"' | '“' | '”' | '„' | '«' | '»' => false
      else => true
    }

    if is_shown { plain.push_char(char) }
  }

  evened(plain)
}

// `tex` puts a space after the name in $\exp(x)$, which mustn't make a remark of its argument.
fn as_typeset(word: Word) -> Text {
  is_tight_math = word.written.has('$') and not word.written.contains(" (")
  if is_tight_math { word.seen.replace(" (", "(") } else { word.seen }
}
