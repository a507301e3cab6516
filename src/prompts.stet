// Notices that a question has a new answer, where no one card has. When two cards trade answers, or
// a retired one takes an active one's place, their identities follow their wordings. So this is the
// only sign that what she learned is now wrong.
import ./cards { Card, Place }
import ./deck { Entry }

// A question as she meets it, with something that says where.
pub type Prompt { question: Text, near: Landmark }

// `bare_in_place` goes with `Card.bare_question`, so it outlasts a change of case, spacing or
// punctuation. Those after it outlast some change of place, such as a renamed note or heading.
type Landmark =
  | place(Place)
  | bare_in_place(Place)
  | ending(Place)
  | parents(List<Text>)
  | in_note(file: Text, innermost: List<Text>)
  | anywhere

// The most exact goes first.
//
// This is the finest ranking of places, since a card is only marked if the outdated prompt is
// strictly nearer than its own old place, and a tie would hide a trade. So it also counts innermost
// headings within a note. Having no parents is no landmark, as that's true of unrelated notes too.
fn prompts_of(card: Card) -> List<Prompt> {
  place = card.place
  var landmarks: List<Landmark> = [:place(place), :bare_in_place(place)]
  for names in reverse 1..=place.depth() { landmarks.push(:ending(place.ending(names))) }
  if not place.parents.is_empty() { landmarks.push(:parents(place.parents)) }
  for shared in reverse 0..=place.parents.size {
    landmarks.push(:in_note(place.file, place.parents.last_items(shared)))
  }

  landmarks.push(:anywhere)
  landmarks.map(near => {
    Prompt {
      question: if near is :bare_in_place(_) { card.bare_question() } else { card.question },
      near,
    }
  })
}

// A prompt is outdated if an answer that it had is no longer there.
pub fn find_outdated(known: [Entry], found: [Card]) -> Set<Prompt> {
  // A card has many prompts, and few cards change. So only look for the answers that have left.
  present = Set.of(found.map(sighting))
  departed = known.filter_map(entry => {
    if entry.retired or present.has(sighting(entry.card)) { none } else { entry.card }
  })

  sought = Set.of(departed.map(card => copy card.answer))
  var current = Set<(Prompt, Text)>(), outdated = Set<Prompt>()
  for card in found {
    if not sought.has(card.answer) { continue }
    current.extend(prompts_of(card).map(prompt => (prompt, copy card.answer)))
  }

  for card in departed {
    outdated.extend(
      prompts_of(card).filter(prompt => not current.has((copy prompt, copy card.answer)))
    )
  }

  outdated
}

fn sighting(card: Card) -> (Text, Text, Place) { (card.question, card.answer, card.place) }

// Says whether the card has an outdated prompt that's nearer to it than where it used to be itself.
pub fn replaces_an_answer(was: Entry, card: Card, outdated: Set<Prompt>) -> Bool {
  own: List<Prompt> = if was.retired { [] } else { prompts_of(was.card) }
  for prompt in prompts_of(card) {
    if own.has(prompt) { return false }
    if outdated.has(prompt) { return true }
  }

  false
}
