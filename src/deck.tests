import ./samples { draw }

const saved = """
  \{
    "cards": [
      \{
        "id": 1,
        "retired": false,
        "relearn": true,
        "card": \{
          "kind": "question",
          "context": "Cells",
          "question": "Why?",
          "answer": "Because",
          "place": \{
            "file": "a.md",
            "parents": [
              "Cells"
            ]
          },
          "line": 2
        }
      }
    ]
  }

  """

test "a saved deck reads back the same" { expect decode(saved).encode() == saved.bytes }

test "what isn't a deck is refused" {
  text = each("", `{}`, "# Notes", saved.first_bytes(90), saved.replace(`"id": 1`, `"id": 2`))
  expect decode(text) fails NotADeck { .. }
}

// Runs an update for each version of the notes, and shows the last deck.
fn after(versions: [Str]) -> List<Text> {
  var deck = Deck()
  for notes in versions { deck = deck.updated(draw(notes)) }
  deck.entries.map(entry => {
    flags =
      "{if entry.retired { " retired" } else { "" }}{if entry.relearn { " relearn" } else { "" }}"
    "{entry.id} {entry.card.place.file} {entry.card.question}={entry.card.answer}{flags}"
  })
}

test "a retired card's id isn't used again, unless the card comes back" {
  expect after(["a|p :: 1", "", "a|q :: 2"]) == ["1 a p=1 retired", "2 a q=2"]
  expect after(["a|p :: 1", "", "b|q :: 2\np :: 1"]) == ["1 b p=1", "2 b q=2"]
}

test "a changed answer stays marked through later runs" {
  expect after(["a|p :: 1", "a|p :: 2"]) == ["1 a p=2 relearn"]
  expect after(["a|p :: 1", "a|p :: 2", "a|p :: 2", "", "b|p :: 2"]) == ["1 b p=2 relearn"]
}

test "cards that trade answers keep their wording's identity, and are both relearned" {
  expect after(["a|p :: yes|b|p :: no", "a|p :: no|b|p :: yes"])
    == ["1 b p=yes relearn", "2 a p=no relearn"]
}

test "a card isn't relearned for its neighbor's sake" {
  expect after(["a|p :: 1|b|p :: 2", "a|p :: 1\np :: 2"]) == ["1 a p=1", "2 a p=2"]
  expect after(["a|p :: 1\np :: 2", "a|p :: 1"]) == ["1 a p=1", "2 a p=2 retired"]
}

// With so few words, cards often collide. The longer ones are alike enough to pass for rewordings.
table Phrase | text: Str {
  short      | "yes"
  long       | "the speed of light"
  longer     | "the speed of light in glass"
}

type File = a | b
type Jotting { file: File, has_heading: Bool, question: Phrase, answer: Phrase }

fn card_of(jotting: Jotting) -> Card {
  parents: List<Text> = if jotting.has_heading { ["Heading"] } else { [] }
  Card {
    kind: :question,
    context: "",
    question: jotting.question.text,
    answer: jotting.answer.text,
    place: Place { file: jotting.file.name, parents },
    line: 1,
  }
}

fn active_cards(deck: Deck) -> List<Card> {
  deck.entries.filter(entry => not entry.retired).map(entry => entry.card)
}

fn copies(card: Card, among: [Card]) -> Int {
  among.count(other => other.question == card.question and other.answer == card.answer)
}

fn expect_rules(before: Deck, found: [Card], now: Deck) {
  was_active = active_cards(before)
  is_active = active_cards(now)
  expect is_active.size == found.size
  for card in found {
    expect is_active.count(other => other == card) == found.count(other => other == card)
  }

  for at, was in before.entries {
    entry = now.entries[at]
    expect entry.id == was.id
    if entry.card.answer != was.card.answer or was.relearn { expect entry.relearn }
    if not was.retired and copies(was.card, was_active) == 1 and copies(was.card, found) == 1 {
      expect not entry.retired and copies(was.card, [entry.card]) == 1
    }

    // If this question had one answer here, and now has only another, she has to learn that.
    had = was_active.filter(card => prompt_of(card) == prompt_of(entry.card))
    has = found.filter(card => prompt_of(card) == prompt_of(entry.card))
    if not entry.retired
        and had is [old_card]
        and has is [card]
        and card.answer != old_card.answer {
      expect entry.relearn
    }
  }
}

test "the rules hold through any history of the notes" (history: List<List<Jotting>>) {
  var deck = Deck()
  for version in history {
    found = version.map(card_of)
    next = deck.updated(found)
    expect_rules(deck, found, next)
    expect next.updated(found) == next  // Running again changes nothing.
    deck = next
  }
}
