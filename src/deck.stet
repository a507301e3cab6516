// The deck: every card that the notes have ever had, each under its own number.
import json { Json }
import ./cards { Card }

pub data Entry {
  id: Int,
  retired: Bool,  // the card is no longer in the notes
  relearn: Bool,  // its answer has changed since it was learned
  card: Card,
}

// Retired cards stay, so that their ids aren't used again and they can come back.
pub type Deck { pub readonly entries: List<Entry> }
  // Ids count up from 1, so no two cards share one.
  claim every at, entry in @entries { entry.id == at + 1 }

Deck is Json {
  is_saved = true
  entries as "cards"
}

pub data NotADeck { why: Text }

pub fn Deck.new() -> Deck { Deck { entries: [] } }

pub fn decode(saved: [u8]) -> Deck {
  json.decode_saved<Deck>(saved) catch e { fail NotADeck { why: "{e}" } }
}

pub fn Deck.encode(self) -> List<u8> { concat([json.pretty(json.encode(self)), "\n"]) }
