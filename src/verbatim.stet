// Finds where fenced code or a comment of several lines begins and ends. Neither holds any cards.
import ./lines { Line }

// If the opener's quotation begins a list item, a line with less indentation than `margin` has left
// both.
pub type Verbatim { pub readonly opener: Line, margin: Int, kind: Kind }
type Kind = code(fence: Text) | comment

const max_fence_indent = 3

pub fn opened_by(opener: Line, margin: Int = 0) -> Verbatim? {
  Verbatim { opener, margin, kind: try kind_opened_by(opener.text) }
}

pub fn is_opener(line: Line) -> Bool { kind_opened_by(line.text) is not none }

fn kind_opened_by(text: Str) -> Kind? {
  ticks = text.skip(0, "`")
  tildes = text.skip(0, "~")
  if ticks >= 3 and not text[ticks..].has('`') { return :code(text[..ticks]) }
  if tildes >= 3 { return :code(text[..tildes]) }
  if text.starts_with("<!--") and not text.contains("-->") { return :comment }
  none
}

// Returns the position just after what closes this, or none if it's not on this line.
pub fn Verbatim.end_in(self, line: Line) -> Size? {
  match @kind {
    // Code ends with the quote that it's in.
    :code(_) if line.quote_depth < @opener.quote_depth or line.indent < @margin => 0
    :code(fence) => {
      is_fence = line.text.starts_with(fence) and line.text.bytes.all(byte => byte == fence[0])
      is_nested =
        line.quote_depth > @opener.quote_depth or line.indent > @opener.indent + max_fence_indent
      if is_fence and not is_nested { line.text.size } else { none }
    }
    :comment => "-->".size + try line.text.find_bytes("-->")
  }
}
