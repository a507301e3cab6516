// Words the context that a card borrows from its parents, so that it doesn't give the answer away.
import unicode
import ./cores { cores_of }
import ./marks { gap }
import ./markup { Word, visible }
import ./spelling { loose, spaced }

const between_parents = " > "

// Says that a context shows neither the answer, nor its core, nor either of those with spaces for
// its underscores.
pub spec fn keeps_secret(context: Str, answer: Str) -> Bool {
  context.is_empty()
    or (is_kept_from(context, answer)
      and (every core in cores_of(answer) { is_kept_from(context, core) })
      and every form in spaced_forms(answer) { is_kept_from(context, form) })
}

spec fn is_kept_from(context: Str, phrase: Str) -> Bool {
  not (context.contains(phrase) or gives_away(context, phrase))
}

// A card may be shown as plain text or as Markdown, so each side is looked at in both ways.
spec fn gives_away(context: Str, answer: Str) -> Bool {
  spells(context, answer)
    or spells(context, visible(answer))
    or spells(visible(context), answer)
    or spells(visible(context), visible(answer))
}

spec fn spells(text: Str, phrase: Str) -> Bool {
  not phrase.is_empty()
    and (text.contains(phrase)
      or loose(text).contains(giveaway(phrase))
      or loose(spaced(text)).contains(giveaway(phrase)))
}

// Joins the parents' titles, outermost first, with a gap for each word that shows the answer.
pub fn safe_context(parents: [Text], answer: Str) -> Text {
  require not answer.is_empty()
  claim keeps_secret(result, answer)

  secrets = secrets_of(answer)
  var titles = parents.map(title => mask(title, secrets))
  titles.retain(title => title != gap and title != "")

  // The answer may still run across two titles, or be part of a gap. Then outer titles are dropped.
  for first in 0..titles.size {
    context = titles[first..].join(between_parents)
    if not secrets.any(secret => secret.is_shown_by(context)) { return context }
  }

  ""
}

// Lists the answer and its cores with spaces for their underscores, if it has any between words.
fn spaced_forms(answer: Str) -> List<Text> {
  whole = spaced(answer)
  if whole == answer { return [] }

  // A space may set off an article or an aside, but a subscript doesn't, as in $a_n$.
  [whole] + cores_of(answer).map(core => spaced(core)) + cores_of(spaced(visible(answer)))
}

// How an underscore between two words is read. A title is masked in each way, with spaces last,
// since their gaps may break up what would otherwise have been masked.
type Underscores = ignored | as_spaces

fn Underscores.spell(self, text: Str) -> Text {
  match self {
    :ignored => loose(text)
    :as_spaces => loose(spaced(text))
  }
}

// Something that a context mustn't show: the answer or its core, as written or as displayed.
type Secret {
  exact: Text,
  giveaway: Text,   // the looser spelling that gives it away
  is_spaced: Bool,  // it's one of the `spaced_forms`
}

spec fn covers(secrets: [Secret], phrase: Str) -> Bool {
  has_secret(secrets, phrase)
    and (visible(phrase).is_empty() or has_secret(secrets, visible(phrase)))
}

spec fn has_secret(secrets: [Secret], exact: Str) -> Bool {
  any secret in secrets { secret.exact == exact and secret.giveaway == giveaway(exact) }
}

// The whole answer goes first, so that its article is masked along with its core.
fn secrets_of(answer: Str) -> List<Secret> {
  claim covers(result, answer)
  claim every core in cores_of(answer) { covers(result, core) }
  claim every form in spaced_forms(answer) { covers(result, form) }

  var secrets = written_and_seen(answer, is_spaced: false)
  add_secrets(edit secrets, cores_of(answer), is_spaced: false)
  add_secrets(edit secrets, spaced_forms(answer), is_spaced: true)
  secrets
}

fn add_secrets(edit secrets: List<Secret>, phrases: [Text], is_spaced: Bool) {
  claim every secret in old secrets { secrets.has(secret) }
  claim every phrase in phrases { covers(secrets, phrase) }

  for phrase in phrases { secrets.append(written_and_seen(phrase, is_spaced)) }
}

fn written_and_seen(phrase: Str, is_spaced: Bool) -> List<Secret> {
  claim covers(result, phrase)

  var secrets: List<Secret> = [Secret { exact: phrase, giveaway: giveaway(phrase), is_spaced }]
  seen = visible(phrase)
  if seen != phrase and not seen.is_empty() {
    secrets.push(Secret { exact: seen, giveaway: giveaway(seen), is_spaced })
  }

  secrets
}

// Says whether the text has the secret, however its underscores are read.
fn Secret.is_in(self, text: Str) -> Bool {
  text.contains(@exact)
    or Underscores.ignored.spell(text).contains(@giveaway)
    or (text.has('_') and Underscores.as_spaces.spell(text).contains(@giveaway))
}

fn Secret.is_displayed_by(self, text: Str) -> Bool {
  seen = visible(text)
  seen != text and @is_in(seen)
}

fn Secret.is_shown_by(self, text: Str) -> Bool { @is_in(text) or @is_displayed_by(text) }

// What a context mustn't show of an answer. "Mitochondria." is given away without its full stop.
fn giveaway(answer: Str) -> Text {
  whole = loose(answer)
  bare = unicode.trim_where(whole, is_punctuation)
  if not bare.is_empty() { bare } else if not whole.is_empty() { whole } else { answer }
}

// The rest of ASCII's punctuation may be part of a name, as in "C#".
fn is_punctuation(char: Char) -> Bool {
  char is ' ' | '.' | ',' | ';' | ':' | '!' | '?' | '\'' | '(' | ')' | '|'
    or (Int(char) > 127 and unicode.category(char).label.starts_with("P"))
}

// `Secret.is_in` only says that a secret is somewhere in the title. Each reading of the underscores
// then masks the words that spell it in that reading, which may be none.
fn mask(title: Str, secrets: [Secret]) -> Text {
  var masked: Text = title
  for underscores in Underscores.all {
    sought = underscores.secrets_to_mask(masked, secrets)

    // What's displayed goes first, since a gap in the plain text may break up a link or a tag.
    for secret in sought {
      if secret.is_displayed_by(masked) {
        masked = mask_words(markup.words(masked), secret, underscores)
      }
    }

    for secret in sought {
      if secret.is_in(masked) {
        plain = unicode.words(masked).map(word => Word { written: word, seen: word })
        masked = mask_words(plain, secret, underscores)
      }
    }
  }

  masked
}

// The spaced forms, which come last, wait until underscores are read as spaces. That's only done if
// the title or the answer has one.
fn Underscores.secrets_to_mask(self, title: Str, secrets: [Secret]) -> [Secret] {
  from secrets

  first_spaced = secrets.find_where(secret => secret.is_spaced)
  match self {
    :ignored => secrets[..first_spaced else secrets.size]
    :as_spaces => if title.has('_') or first_spaced is not none { secrets } else { [] }
  }
}

// Whole words are masked, since "Introduct[...]" would tell that the answer is "ion".
fn mask_words(words: [Word], secret: Secret, underscores: Underscores) -> Text {
  var shown = List<Str>()
  for at, shows_secret in words_showing(words, secret.giveaway, underscores) {
    word = if shows_secret or words[at].seen.contains(secret.exact) {
      gap
    } else {
      words[at].written
    }

    if word != gap or shown.last() != gap { shown.push(word) }
  }

  shown.join(" ")
}

// Says for each word whether it has a part in spelling the secret.
fn words_showing(words: [Word], secret: Str, underscores: Underscores) -> List<Bool> {
  var spelled = "", word_at = List<Size>()  // `word_at` has the word for each byte of `spelled`
  for at, word in words {
    spelling = underscores.spell(word.seen)
    if not spelling.is_empty() { spelled.add("{spelling} ") }
    word_at.grow_to(spelled.size, at)
  }

  var shows = List.filled(words.size, false), from = 0
  while spelled.bytes[from..].find_bytes(secret) is some(offset) {
    start = from + offset
    for at in word_at[start..start + secret.size] { shows[at] = true }
    from = start + 1
  }

  shows
}
