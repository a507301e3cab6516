// Says which lines are the rows of a table.
import ./lines { Line, heading, item_text }
import ./verbatim

const dashes_bytes = ascii_set("-|: \t")

// In a table that has a row of dashes, any bar makes a row. Without one, a line needs both of its
// outer bars, since prose has bars too.
pub fn is_row(line: Line, has_dashes: Bool) -> Bool {
  has_bars = if has_dashes {
    line.text.has('|')
  } else {
    line.text.starts_with("|") and line.text.ends_with("|")
  }

  has_bars and not verbatim.is_opener(line)
}

// Says whether the next line is a row of dashes and bars that makes this one a table's header.
pub fn is_header(line: Line, next: Line) -> Bool {
  is_dashes =
    next.text.skip(0, dashes_bytes) == next.text.size and next.text.has('-') and next.text.has('|')
  if not is_dashes { return false }
  header = line.past_markers().line
  is_row(header, has_dashes: true) and header.quote_depth >= next.quote_depth
}

// If the line goes on with the table that has this row of dashes, returns it less only the markers
// of the quotations that the table is in. `margin` is the least indentation inside its list items.
pub fn next_row(line: Line, dashes: Line, margin: Int) -> Line? {
  row = line.within(dashes.quote_depth)
  if row.quote_depth < dashes.quote_depth or not is_row(row, has_dashes: true) { return none }

  // A heading or a list item ends a table, unless its marker is a whole cell, as in "- | none".
  words = heading(row.text)?.1 else item_text(row.text, may_be_wrapped: false) else return row
  if words.starts_with("|") and row.indent >= margin { row } else { none }
}
