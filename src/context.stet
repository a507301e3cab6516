// Words the context that a card borrows from its parents, so that it doesn't give the answer away.
import unicode
import ./cores { cores_of }
import ./marks { gap }
import ./markup { Word, visible }
import ./spelling { loose, spaced }

const between_parents = " > "

// A card may be shown as plain text or as Markdown, so each side is looked at in both ways.
pub spec fn gives_away(context: Str, answer: Str) -> Bool {
  spells(context, answer)
    or spells(context, visible(answer))
    or spells(visible(context), answer)
    or spells(visible(context), visible(answer))
}

spec fn spells(text: Str, phrase: Str) -> Bool {
  not phrase.is_empty()
    and (text.contains(phrase)
      or loose(text).contains(giveaway(phrase))
      or loose(spaced(text)).contains(giveaway(phrase)))
}

// Joins the parents' titles, outermost first, with a gap for each word that shows the answer.
pub fn safe_context(parents: [Text], answer: Str) -> Text {
  require not answer.is_empty()

  // The context never contains the answer, either as it's written or in another spelling.
  claim result.is_empty() or not result.contains(answer)
  claim result.is_empty() or not gives_away(result, answer)

  // Nor does it contain the answer's core.
  claim result.is_empty() or every core in cores_of(answer) { not gives_away(result, core) }

  // Nor either of those, with spaces for its underscores.
  claim result.is_empty() or every form in spaced_forms(answer) { not gives_away(result, form) }

  // The whole answer goes first, so that its article is masked along with its core.
  var secrets = secrets_of(answer)
  add_secrets(edit secrets, cores_of(answer))

  // Underscores are read as spaces last, since a gap may break up what would have been masked.
  var titles = parents.map(title => mask(title, secrets, loose))
  forms = spaced_forms(answer)
  add_secrets(edit secrets, forms)
  for edit title in titles {
    if forms.is_empty() and not title.has('_') { continue }
    title = mask(title, secrets, text => loose(spaced(text)))
  }

  titles.retain(title => title != gap and title != "")

  // The answer may still run across two titles, or be part of a gap. Then outer titles are dropped.
  for first in 0..titles.size {
    context = titles[first..].join(between_parents)
    if not secrets.any(secret => secret.is_shown_by(context)) { return context }
  }

  ""
}

// Lists the answer and its cores with spaces for their underscores, if it has any between words.
pub fn spaced_forms(answer: Str) -> List<Text> {
  whole = spaced(answer)
  if whole == answer { return [] }

  // A space may set off an article or an aside, but a subscript doesn't, as in $a_n$.
  [whole] + cores_of(answer).map(core => spaced(core)) + cores_of(spaced(visible(answer)))
}

// The answer or its core, as written or as displayed, and the looser spelling that gives that away.
type Secret { exact: Text, giveaway: Text }

spec fn covers(secrets: [Secret], phrase: Str) -> Bool {
  has_secret(secrets, phrase)
    and (visible(phrase).is_empty() or has_secret(secrets, visible(phrase)))
}

spec fn has_secret(secrets: [Secret], exact: Str) -> Bool {
  any secret in secrets { secret.exact == exact and secret.giveaway == giveaway(exact) }
}

fn secrets_of(answer: Str) -> List<Secret> {
  claim covers(result, answer)

  var secrets: List<Secret> = [Secret { exact: answer, giveaway: giveaway(answer) }]
  seen = visible(answer)
  if seen != answer and not seen.is_empty() {
    secrets.push(Secret { exact: seen, giveaway: giveaway(seen) })
  }

  secrets
}

fn add_secrets(edit secrets: List<Secret>, phrases: [Text]) {
  claim every secret in old secrets { secrets.has(secret) }
  claim every phrase in phrases { covers(secrets, phrase) }

  for phrase in phrases { secrets.append(secrets_of(phrase)) }
}

fn Secret.is_in(self, text: Str) -> Bool {
  text.contains(@exact)
    or loose(text).contains(@giveaway)
    or (text.has('_') and loose(spaced(text)).contains(@giveaway))
}

fn Secret.is_displayed_by(self, text: Str) -> Bool {
  seen = visible(text)
  seen != text and @is_in(seen)
}

fn Secret.is_shown_by(self, text: Str) -> Bool { @is_in(text) or @is_displayed_by(text) }

// What a context mustn't show of an answer. "Mitochondria." is given away without its full stop.
fn giveaway(answer: Str) -> Text {
  whole = loose(answer)
  bare = unicode.trim_where(whole, is_punctuation)
  if not bare.is_empty() { bare } else if not whole.is_empty() { whole } else { answer }
}

// The rest of ASCII's punctuation may be part of a name, as in "C#".
fn is_punctuation(char: Char) -> Bool {
  char is ' ' | '.' | ',' | ';' | ':' | '!' | '?' | '\'' | '(' | ')' | '|'
    or (Int(char) > 127 and unicode.category(char).label.starts_with("P"))
}

// What's displayed goes first, since a gap in the plain text may break up a link or a tag.
fn mask(title: Str, secrets: [Secret], spell: fn(Str) -> Text) -> Text {
  var masked: Text = title
  for secret in secrets {
    if secret.is_displayed_by(masked) { masked = mask_words(markup.words(masked), secret, spell) }
  }

  for secret in secrets {
    if secret.is_in(masked) {
      plain = unicode.words(masked).map(word => Word { written: word, seen: word })
      masked = mask_words(plain, secret, spell)
    }
  }

  masked
}

// Whole words are masked, since "Introduct[...]" would tell that the answer is "ion".
fn mask_words(words: [Word], secret: Secret, spell: fn(Str) -> Text) -> Text {
  var shown = List<Str>()
  for at, shows_secret in words_showing(words, secret.giveaway, spell) {
    word = if shows_secret or words[at].seen.contains(secret.exact) {
      gap
    } else {
      words[at].written
    }

    if word != gap or shown.last() != gap { shown.push(word) }
  }

  shown.join(" ")
}

// Says for each word whether it has a part in spelling the secret.
fn words_showing(words: [Word], secret: Str, spell: fn(Str) -> Text) -> List<Bool> {
  var spelled = "", word_at = List<Size>()  // `word_at` has the word for each byte of `spelled`
  for at, word in words {
    spelling = spell(word.seen)
    if not spelling.is_empty() { spelled.add("{spelling} ") }
    word_at.grow_to(spelled.size, at)
  }

  var shows = List.filled(words.size, false), from = 0
  while spelled.bytes[from..].find_bytes(secret) is some(offset) {
    start = from + offset
    for at in word_at[start..start + secret.size] { shows[at] = true }
    from = start + 1
  }

  shows
}
