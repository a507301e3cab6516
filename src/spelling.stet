// Respells text, so that two ways of writing the same words can be compared.
import text_search
import unicode

// Spells text without case, accents, emphasis, double quotes or hyphens, and with its operators
// evenly spaced, since none of those would hide an answer.
//
// Careful: this isn't only for masking. likeness.stet scores rewordings in this spelling, so a
// change here changes which cards keep their ids. For masking alone, add a step as `spaced` does.
pub fn loose(text: Str) -> Text {
  var plain = ""
  for char in text_search.fold(unicode.nfkc(text)).chars {
    match char {
      '*' | '_' | '`' | '$' | '[' | ']' => {}
      '"' | '“' | '”' | '„' | '«' | '»' => {}
      '-' | '−' | '\u{2010}'..='\u{2015}' => plain.push(' ')
      '‘' | '’' => plain.push('\'')
      _ if unicode.category(char) is :math_symbol => plain.add(" {char} ")
      else => if not unicode.is_default_ignorable(char) { plain.push_char(char) }
    }
  }

  unicode.words(plain).join(" ")
}

// Puts a space for each underscore between two words. Any other may be emphasis.
pub fn spaced(text: Str) -> Text {
  if not text.has('_') { return text }
  words = text.split(' ').map(word => {
    (before, rest) = unicode.split_prefix_where(word, is_outside_word)
    (middle, after) = unicode.split_suffix_where(rest, is_outside_word)
    "{before}{middle.replace("_", " ")}{after}"
  })

  words.join(" ")
}

fn is_outside_word(char: Char) -> Bool { not (unicode.is_letter(char) or unicode.is_digit(char)) }
