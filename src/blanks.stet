// Notices that a hidden phrase fills another blank than it did. When two phrases trade places,
// their identities follow the phrases, so no card's answer changes.
import ./cards { Card }
import ./marks { gap }

// The cards of each paragraph's or item's hidden phrases, in the order written.
pub type Blanks { paragraphs: Map<Source, List<Card>> }

// A paragraph's cards all have its first line, and no other card in that note does.
type Source { file: Text, line: Int }

type Blank { number: Int, out_of: Int }

fn source_of(card: Card) -> Source { Source { file: card.place.file, line: card.line } }

// Takes all the cards of one version of the notes, in any order. A deck doesn't record the order
// that they were written in, so it's worked out from their questions.
pub fn Blanks.new(cards: [Card]) -> Blanks {
  var paragraphs = cards.filter(card => card.kind is :hidden_phrase).group_by(source_of)
  for _, edit paragraph in paragraphs {
    paragraph.sort_with((a, b) => gap_filled_in(a, b) > gap_filled_in(b, a))
  }

  Blanks { paragraphs }
}

// Two questions from one paragraph are the same up to the earlier phrase, where its own has a gap
// and the other has the phrase. Returns the number of the last such gap in `card`, or 0 if it has
// none. The first gap won't do, since a quotation may have a "[...]" of its own.
fn gap_filled_in(card: Card, other: Card) -> Int {
  var filled = 0, rest = other.question[..]
  pieces = card.question.split_text(gap)
  for at, before_gap in pieces[..pieces.size - 1] {
    rest = rest.strip_prefix(before_gap) else break
    if rest.starts_with(card.answer) { filled = at + 1 }
    rest = rest.strip_prefix(gap) else break
  }

  filled
}

fn Blanks.filled_by(self, card: Card) -> Blank? {
  if card.kind is not :hidden_phrase { return none }
  paragraph = try @paragraphs.get(source_of(card))
  at = try paragraph.find_where(each => each.answer == card.answer)
  Blank { number: at + 1, out_of: paragraph.size }
}

// If a phrase was added or removed, the numbers don't say which blank is which.
pub fn fills_another(was: Card, earlier: Blanks, now: Card, later: Blanks) -> Bool {
  now.question != was.question
    and earlier.filled_by(was) is some(old_blank)
    and later.filled_by(now) is some(blank)
    and blank.out_of == old_blank.out_of
    and blank.number != old_blank.number
}
