// Draws the cards from one note.
import unicode
import ./context
import ./marks { Kind, gap }
import ./names { name_of }
import ./outline

// Where a card is: its note, and the titles of the headings and list items above it.
//
// Three functions rank places by nearness. They differ since each decides something else, so a
// change to one isn't meant for the others:
// - `identity.pair_copies` decides which of several identical cards gets which id.
// - `likeness.distance` decides how much a card may have changed and still keep its id.
// - `prompts.prompts_of` decides whether a card that has kept its id is marked.
pub data Place { file: Text, parents: List<Text> }

// How many names the note's path has.
pub fn Place.depth(self) -> Int { @file.count("/") + 1 }

// Keeps only the last names of the path, which stay the same when a note or its folder is moved.
pub fn Place.ending(self, names: Int) -> Place {
  Place { file: @file.split('/').list().last_items(names).join("/"), parents: @parents }
}

pub data Card { kind: Kind, context: Text, question: Text, answer: Text, place: Place, line: Int }

// A new kind, context, place or line is no rewording.
pub fn Card.rewords(self, earlier: Card) -> Bool {
  @question != earlier.question or @answer != earlier.answer
}

// The question without its case, spacing and punctuation, unless punctuation is all that it has.
// Its gaps stay, and so do symbols such as < and +. A question has only been *tidied* if its bare
// form is the same, and that's all that the word means in this program.
pub fn Card.bare_question(self) -> Text {
  bare = @question.split_text(gap).map(piece => bare_words(piece)).join(gap)
  if bare.is_empty() { @question } else { bare }
}

fn bare_words(text: Str) -> Text {
  var bare = ""
  for char in unicode.fold_full(text).chars {
    is_punctuation = char == '`' or unicode.category(char).label.starts_with("P")
    if not (is_punctuation or char.is_space()) { bare.push_char(char) }
  }

  bare
}

pub data Warning { file: Text, line: Int?, message: Text }

// What some notes hold, in the order that it's written.
pub data Drawn { cards: List<Card> = [], warnings: List<Warning> = [] }

const unclosed_message = "this code or comment is never closed, so nothing below it makes a card"

pub spec fn keeps_its_secret(card: Card) -> Bool { context.keeps_secret(card.context, card.answer) }

pub fn Drawn.add_note(edit self, file: Str, note: Str) {
  claim if (every card in old @cards { keeps_its_secret(card) }) {
    every card in @cards { keeps_its_secret(card) }
  }

  parsed = outline.parse(note)
  name = name_of(file, parsed.front_matter)
  var titles = List<Text>()
  for block in parsed.blocks {
    marked = marks.read(block.text, block.line)
    titles.push(marked.title)
    for warning in marked.warnings {
      @warnings.push(Warning { file, line: warning.line, message: warning.mistake.message })
    }

    if marked.drafts.is_empty() { continue }
    place = Place { file, parents: titles_above(block, parsed.blocks, titles) }
    var borrowed = copy place.parents
    if not block.is_under_top_heading { borrowed.insert(0, name) }
    for draft in marked.drafts { @cards.push(card_for(draft, place, borrowed)) }
  }

  if parsed.unclosed_line is some(line) {
    @warnings.push(Warning { file, line, message: unclosed_message })
  }
}

fn titles_above(block: outline.Block, blocks: [outline.Block], titles: [Text]) -> List<Text> {
  var above = List<Text>(), parent = block.parent
  while parent is some(at) {
    if not titles[at].is_empty() { above.push(titles[at]) }
    parent = blocks[at].parent
  }

  above.reversed()
}

fn card_for(draft: marks.Draft, place: Place, borrowed: [Text]) -> Card {
  claim keeps_its_secret(result)

  Card {
    kind: draft.kind,
    context: context.safe_context(borrowed, draft.answer),
    question: draft.question,
    answer: draft.answer,
    place,
    line: draft.line,
  }
}
