// Finds displayed math that runs over several lines. Between its two $$, "+ " begins no list item,
// and ">" no quotation.
import ./lines { Line, heading, is_item }
import ./tokens { has_unpaired_dollars }
import ./verbatim

// If the line opens a formula, returns its further lines, less only the markers of the quotations
// that it's in. A $$ only opens one if another closes it within the same paragraph or list item.
pub fn opened_by(opener: Line, below: [Line]) -> List<Str>? {
  if not has_unpaired_dollars(opener.text) { return none }
  margin = if is_item(opener) { opener.indent + 1 } else { opener.indent }
  quote_depth = opener.past_markers().line.quote_depth
  for at, each in below {
    line = each.within(quote_depth)
    ends_block = line.text.is_empty()
      or heading(line.text) is not none
      or verbatim.is_opener(each)  // even in a further quotation
      or (is_item(line) and line.indent < margin)
    if ends_block { return none }
    if has_unpaired_dollars(line.text) {
      return below[..=at].map(inside => inside.within(quote_depth).text)
    }
  }

  none
}
