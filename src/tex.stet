// Works out roughly what some TeX math displays: its letters and symbols, without their layout.
import html

const letters = ascii_set_where(byte => byte is 'a'..='z' | 'A'..='Z')

pub fn displayed(math: Str) -> Text {
  var seen = "", rest = math
  while rest.next_char() is some(char) {
    match char {
      '$' | '{' | '}' | '^' | '_' => {}
      '~' => seen.push(' ')
      '\\' => {
        name = rest[..rest.skip(0, letters)]
        rest = rest[name.size..]
        if not name.is_empty() {
          seen.add(command(name))
          rest = rest.trim_start()
        } else if rest.next_char() is some(escaped) {
          seen.push_char(if escaped is ',' | ':' | ';' | '!' | '\\' { ' ' } else { escaped })
        }
      }
      else => seen.push_char(char)
    }
  }

  seen
}

fn command(name: Str) -> Text {
  is_style = name.starts_with("text")
    or name.starts_with("math")
    or name is "rm" | "bf" | "it" | "boldsymbol" | "operatorname" | "ce" | "left" | "right"
  if is_style { return "" }

  // HTML has TeX's names for the Greek letters and most symbols. Others, such as \log, are words.
  symbol = html.unescape("&{name};")
  if symbol.ends_with(";") { "{name} " } else { symbol }
}
