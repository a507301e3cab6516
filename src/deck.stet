// The deck: every card that the notes have ever had, each under its own number.
import json { Json }
import ./blanks { Blanks }
import ./cards { Card }
import ./identity
import ./matching { Matching }
import ./prompts
import ./relearning { Evidence, Reason }

part corrections, proofs/deck

pub data Entry {
  id: Int,
  retired: Bool,  // the card is no longer in the notes
  relearn: Bool,  // its answer, or the blank that it fills, has changed since it was learned
  card: Card,
  previous: Previous? = none,  // what a split would go back to
  joined: Int? = none,         // if this id has been given up, the id that it was joined into
}

// What an id held just before its latest step, which is a rewording or a join.
pub data Previous { relearn: Bool, card: Card }

// Retired cards stay, so that their ids aren't used again and they can come back.
pub type Deck { pub readonly entries: List<Entry> }
  // Ids count up from 1, so no two cards share one.
  claim every at, entry in @entries { entry.id == at + 1 }
  // An id that has been given up isn't active.
  claim every entry in @entries { entry.joined is none or entry.retired }
  // And no change takes that back.
  claim every method { keeps_ids(old self, self) }

Deck is Json {
  is_saved = true
  entries as "cards"
}

pub data NotADeck { why: Text }
pub data NoSuchCard { id: Int }

pub fn Deck.new() -> Deck { Deck { entries: [] } }

pub fn decode(saved: [u8]) -> Deck {
  json.decode_saved<Deck>(saved) catch e { fail NotADeck { why: "{e}" } }
}

pub fn Deck.encode(self) -> List<u8> { concat([json.pretty(json.encode(self)), "\n"]) }

// Any deck that's saved reads back the same.
pub proof fn reads_back(deck: Deck) {
  claim decode(deck.encode()) == deck

  spec written = json.encode(deck)
  prove deck.encode() == json.pretty(written).bytes + "\n".bytes
}

pub fn Deck.active_cards(self) -> List<Card> {
  @entries.filter_map(entry => if entry.retired { none } else { entry.card })
}

pub fn Deck.count_to_relearn(self) -> Int {
  @entries.count(entry => entry.relearn and not entry.retired)
}

// Says that the cards with these ids have lost their marks, and that nothing else has changed.
pub spec fn clears_just(ids: [Int], was: Deck, now: Deck) -> Bool {
  now.entries.size == was.entries.size and every at, entry in was.entries {
    now.entries[at] == Entry { ..entry, relearn: entry.relearn and not ids.has(entry.id) }
  }
}

pub fn Deck.mark_relearned(edit self, ids: [Int]) {
  // It's refused just when an id isn't in the deck, and then no mark is cleared.
  claim succeeds == every id in ids {
    any entry in old @entries { entry.id == id }
  }

  claim if succeeds { clears_just(ids, old self, self) } else { self == old self }

  if ids.first_where(id => not (1 <= id <= @entries.size)) is some(id) { fail NoSuchCard { id } }
  for id in ids { @entries[id - 1].relearn = false }
}

spec fn copies_in(entries: [Entry], card: Card) -> Int {
  entries.count(entry => not entry.retired and entry.card == card)
}

// What an update gives. Only the deck is saved, and the reasons are for the report.
pub data Updated {
  deck: Deck,
  reasons: List<Reason?>,  // for each of the earlier deck's entries, why this update marks it
}

// Works out the deck for notes that now hold the cards in `found`.
pub fn Deck.updated(self, found: [Card]) -> Updated {
  // No id is dropped, so none is free to be used again.
  claim result.deck.entries.size >= @entries.size

  // A retired card's id only ever goes to a card with its very wording.
  claim every at, was in @entries {
    if was.retired {
      identity.same_wording(result.deck.entries[at].card, was.card)
    }
  }

  // An active card's id only goes to a card that asks the same question, or that's much like it. In
  // the same place, the question may have been tidied.
  claim every at, was in @entries {
    result.deck.entries[at].retired or identity.may_succeed(was, result.deck.entries[at].card)
  }

  // A retired card is kept as it was last seen, so that it can be restored.
  claim every at, was in @entries {
    if result.deck.entries[at].retired { result.deck.entries[at] == Entry { ..was, retired: true } }
  }

  // An unchanged card with unique wording keeps its id, wherever it is now.
  claim every from in 0..@entries.size {
    every to in 0..found.size {
      if identity.is_unchanged_and_unique(@entries, from, found, to) {
        result.deck.entries[from].card == found[to] and not result.deck.entries[from].retired
      }
    }
  }

  // A changed answer is marked, and no update clears a mark.
  claim every at, was in @entries {
    if was.relearn or result.deck.entries[at].card.answer != was.card.answer {
      result.deck.entries[at].relearn
    }
  }

  // So is a hidden phrase that fills another blank.
  claim every at, was in @entries {
    if blanks.fills_another(
      was.card,
      Blanks(@active_cards()),
      result.deck.entries[at].card,
      Blanks(found),
    ) {
      result.deck.entries[at].relearn
    }
  }

  // A card that has kept its wording and its place gets no new mark, and nor does a new card.
  claim every at, was in @entries {
    if not was.retired
        and identity.same_wording(result.deck.entries[at].card, was.card)
        and result.deck.entries[at].card.place == was.card.place {
      result.deck.entries[at].relearn == was.relearn
    }
  }

  claim every at in @entries.size..result.deck.entries.size {
    not result.deck.entries[at].relearn and not result.deck.entries[at].retired
  }

  // A rewording is remembered in place of the step before, and nothing else is a step.
  claim every at, was in @entries {
    if identity.same_wording(result.deck.entries[at].card, was.card) {
      result.deck.entries[at].previous == was.previous
    } else {
      result.deck.entries[at].previous == Previous { relearn: was.relearn, card: was.card }
    }
  }

  claim every at in @entries.size..result.deck.entries.size {
    result.deck.entries[at].previous is none
  }

  // An id that has been given up stays just as it is, and an update gives up no other.
  claim every at, was in @entries {
    if was.joined is none {
      result.deck.entries[at].joined is none
    } else {
      result.deck.entries[at] == was
    }
  }

  // The active cards are the ones in the notes.
  claim every card in found {
    any entry in result.deck.entries { not entry.retired and entry.card == card }
  }

  claim every entry in result.deck.entries { entry.retired or found.has(entry.card) }

  // Each is there just as often as it's in the notes, so none is doubled and no copy is lost.
  claim every card: Card {
    copies_in(result.deck.entries, card) == found.count(each => each == card)
  }

  matches = identity.identify(@entries, found)
  evidence = Evidence {
    outdated: prompts.find_outdated(@entries, found),
    earlier: Blanks(@active_cards()),
    later: Blanks(found),
  }

  reasons = List<Reason?>.filled_by(@entries.size, at => {
    evidence.reason_for(@entries[at], found[try matches.successors[at]])
  })

  var entries = List<Entry>()
  proof counts_line_up(matches, found)
  for at, entry in @entries {
    invariant every card: Card {
      copies_in(entries, card) == copies_matched(matches, found, at, card)
    }

    proof next_matched(matches, found, at)
    entries.push(match matches.successors[at] {
      some(successor) => entry.revised(found[successor], reasons[at])
      none => Entry { ..entry, retired: true }
    })
  }

  for at, card in found {
    invariant every to, predecessor in matches.predecessors {
      if predecessor is some(from) {
        from < entries.size and not entries[from].retired and entries[from].card == found[to]
      }
    }

    invariant every each: Card {
      copies_in(entries, each) == copies_placed(matches, found, at, each)
    }

    proof next_placed(matches, found, at)
    if matches.predecessors[at] is none {
      entries.push(Entry { id: entries.size + 1, retired: false, relearn: false, card })
    }
  }

  Updated { deck: Deck { entries }, reasons }
}

fn Entry.revised(self, card: Card, reason: Reason?) -> Entry {
  Entry {
    ..self,
    retired: false,
    relearn: @relearn or reason is not none,
    card,
    previous: if card.rewords(@card) {
      Previous { relearn: @relearn, card: @card }
    } else {
      @previous
    },
  }
}
