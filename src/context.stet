// Words the context that a card borrows from its parents, so that it doesn't give the answer away.
import text_search
import unicode
import ./marks { gap }

const between_parents = " > "
const punctuation: List<Char> = " .,;:!?'\"()“”‘。".char_list()

// Joins the parents' titles, outermost first, with a gap for each word that shows the answer.
pub fn safe_context(parents: [Text], answer: Str) -> Text {
  require not answer.is_empty()

  // The context never contains the answer, either as it's written or in another spelling.
  claim result.is_empty() or not result.contains(answer)
  claim result.is_empty() or not loose(result).contains(giveaway(answer))

  secret = giveaway(answer)
  titles =
    parents.map(title => mask(title, answer, secret)).filter(title => title != gap and title != "")

  // The answer may still run across two titles, or be part of a gap. Then outer titles are dropped.
  for first in 0..titles.size {
    context = titles[first..].join(between_parents)
    if not context.contains(answer) and not loose(context).contains(secret) { return context }
  }

  ""
}

// What a context mustn't show of an answer. "Mitochondria." is given away without its full stop.
fn giveaway(answer: Str) -> Text {
  whole = loose(answer)
  bare = unicode.trim_where(whole, char => punctuation.has(char))
  if not bare.is_empty() { bare } else if not whole.is_empty() { whole } else { answer }
}

// Spells text without case, accents, emphasis or hyphens, none of which would hide an answer.
pub fn loose(text: Str) -> Text {
  var plain = ""
  for char in text_search.fold(unicode.nfkc(text)).chars {
    match char {
      '*' | '_' | '`' | '$' | '[' | ']' => {}
      '-' | '\u{2010}'..='\u{2015}' => plain.push(' ')
      '’' => plain.push('\'')
      else => if not unicode.is_default_ignorable(char) { plain.push_char(char) }
    }
  }

  unicode.words(plain).join(" ")
}

// Whole words are masked, since "Introduct[...]" would tell that the answer is "ion".
fn mask(title: Str, answer: Str, secret: Str) -> Text {
  if not title.contains(answer) and not loose(title).contains(secret) { return title }
  words = unicode.words(title)
  var shown = List<Str>()
  for at, shows_secret in words_showing(words, secret) {
    word = if shows_secret or words[at].contains(answer) { gap } else { words[at] }
    if word != gap or shown.last() != gap { shown.push(word) }
  }

  shown.join(" ")
}

// Says for each word whether it has a part in spelling the secret.
fn words_showing(words: [Str], secret: Str) -> List<Bool> {
  var spelled = "", word_at = List<Size>()  // `word_at` has the word for each byte of `spelled`
  for at, word in words {
    spelling = loose(word)
    if not spelling.is_empty() { spelled.add("{spelling} ") }
    word_at.grow_to(spelled.size, at)
  }

  var shows = List.filled(words.size, false), from = 0
  while spelled.bytes[from..].find_bytes(secret) is some(offset) {
    start = from + offset
    for at in word_at[start..start + secret.size] { shows[at] = true }
    from = start + 1
  }

  shows
}
