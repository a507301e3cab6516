// Works out a note's name, which stands in for a top heading in its cards' context.
import unicode
import ./tokens { evened }

const title_key = "title:"

pub fn name_of(file: Str, front_matter: [Text]) -> Text {
  if title_in(front_matter) is some(title) { return evened(title) }
  evened(stem_of(file).replace("_", " "))
}

// This doesn't parse YAML, so a title that goes on below its line may be only a sign such as ">-".
fn title_in(front_matter: [Text]) -> Str? {
  line = try front_matter.first_where(each => each.starts_with(title_key))
  title = unquoted(unicode.trim(line[title_key.size..]))
  if title.chars.any(char => unicode.is_letter(char) or unicode.is_digit(char)) {
    title
  } else {
    none
  }
}

fn unquoted(text: Str) -> Str {
  is_quoted = text.size >= 2 and text[0] is '"' | '\'' and text.bytes.last() == text[0]
  if is_quoted { text[1..text.size - 1] } else { text }
}

// Drops the folders and the last extension.
fn stem_of(file: Str) -> Str {
  base = file.cut_last('/').1 else file
  base[..base.find_last('.') else base.size]
}
