// Notices that a question has a new answer, where no one card has. When two cards trade answers, or
// a retired one takes an active one's place, their identities follow their wordings. So this is the
// only sign that what she learned is now wrong.
import ./cards { Card, Place }
import ./deck { Entry }

// A question as she meets it, with something that says where.
pub type Prompt { question: Text, near: Landmark }

// `tidied` goes with the bare question, so it outlasts a change of case, spacing or punctuation.
// Those after it outlast some change of place, such as a renamed note or heading.
type Landmark =
  | place(Place)
  | tidied(Place)
  | ending(Place)
  | parents(List<Text>)
  | in_note(file: Text, innermost: List<Text>)
  | anywhere

// The most exact goes first.
fn prompts_of(card: Card) -> List<Prompt> {
  place = card.place
  var landmarks: List<Landmark> = [:place(place), :tidied(place)]
  for names in reverse 1..=place.depth() { landmarks.push(:ending(place.ending(names))) }
  if not place.parents.is_empty() { landmarks.push(:parents(place.parents)) }
  for shared in reverse 0..=place.parents.size {
    landmarks.push(:in_note(place.file, place.parents.last_items(shared)))
  }

  landmarks.push(:anywhere)
  landmarks.map(near => {
    Prompt { question: if near is :tidied(_) { card.bare_question() } else { card.question }, near }
  })
}

// Finds the prompts that have lost an answer.
pub fn outdated(known: [Entry], found: [Card]) -> Set<Prompt> {
  // A card has many prompts, and few cards change. So only look for the answers that have left.
  present = Set.of(found.map(sighting))
  departed = known.filter_map(entry => {
    if entry.retired or present.has(sighting(entry.card)) { none } else { entry.card }
  })

  sought = Set.of(departed.map(card => copy card.answer))
  var current = Set<(Prompt, Text)>(), lost = Set<Prompt>()
  for card in found {
    if not sought.has(card.answer) { continue }
    current.extend(prompts_of(card).map(prompt => (prompt, copy card.answer)))
  }

  for card in departed {
    lost.extend(prompts_of(card).filter(prompt => not current.has((copy prompt, copy card.answer))))
  }

  lost
}

fn sighting(card: Card) -> (Text, Text, Place) { (card.question, card.answer, card.place) }

// Says whether another answer was lost nearer to the card than where the card itself used to be.
pub fn replaces_an_answer(was: Entry, card: Card, lost: Set<Prompt>) -> Bool {
  own: List<Prompt> = if was.retired { [] } else { prompts_of(was.card) }
  for prompt in prompts_of(card) {
    if own.has(prompt) { return false }
    if lost.has(prompt) { return true }
  }

  false
}
