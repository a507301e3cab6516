// Decides whether a card that has kept its id has to be learned again, and why.
import ./blanks { Blanks }
import ./cards { Card }
import ./deck { Entry }
import ./prompts { Prompt }

pub type Reason = new_answer | question_had_another_answer | fills_another_blank

// What has to be known of all the notes, before and after an update, to judge one card.
pub data Evidence { outdated: Set<Prompt>, earlier: Blanks, later: Blanks }

// Returns the first reason that applies, which is the one that the report gives.
pub fn Evidence.reason_for(self, was: Entry, card: Card) -> Reason? {
  has_arrived = was.retired or card.place != was.card.place or card.question != was.card.question
  if card.answer != was.card.answer {
    :new_answer
  } else if has_arrived and prompts.replaces_an_answer(was, card, @outdated) {
    :question_had_another_answer
  } else if blanks.fills_another(was.card, @earlier, card, @later) {
    :fills_another_blank
  } else {
    none
  }
}
