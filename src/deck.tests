import ./cards { Place }
import ./samples { File, Jotting, card_of, cards_in, deck_after, listing_after }

const saved = """
  \{
    "cards": [
      \{
        "id": 1,
        "retired": false,
        "relearn": true,
        "card": \{
          "kind": "question",
          "context": "Cells",
          "question": "Why?",
          "answer": "Because",
          "place": \{
            "file": "a.md",
            "parents": [
              "Cells"
            ]
          },
          "line": 2
        }
      }
    ]
  }

  """

test "a saved deck reads back the same" { expect decode(saved).encode() == saved.bytes }

test "a deck with any text and every kind of card reads back the same" (
  earlier: List<Card>,
  later: List<Card>,
) {
  // The notes never give a card a blank side.
  found = later.filter(card => not card.question.is_empty() and not card.answer.is_empty())
  deck = deck_after([earlier, found])
  expect decode(deck.encode()) == deck
}

test "a deck in which an id that was given up is active is refused" {
  joined = saved.replace(`"relearn": true`, `"relearn": true, "joined": 2`)
  expect decode(joined) fails NotADeck { .. }
  expect decode(joined.replace("false", "true")).entries[0].joined == 2
}

test "what isn't a deck is refused" {
  text = each("", `{}`, "# Notes", saved.first_bytes(90), saved.replace(`"id": 1`, `"id": 2`))
  expect decode(text) fails NotADeck { .. }
}

test "a retired card's id isn't used again, unless the card comes back" {
  expect listing_after([cards_in("a", "p :: 1"), [], cards_in("a", "q :: 2")])
    == ["1 a p=1 retired", "2 a q=2"]
  expect listing_after([cards_in("a", "p :: 1"), [], cards_in("b", "q :: 2\np :: 1")])
    == ["1 b p=1", "2 b q=2"]
}

test "a changed answer stays marked through later runs" {
  expect listing_after([cards_in("a", "p :: 1"), cards_in("a", "p :: 2")]) == ["1 a p=2 relearn"]
  expect listing_after([
    cards_in("a", "p :: 1"),
    cards_in("a", "p :: 2"),
    cards_in("a", "p :: 2"),
    [],
    cards_in("b", "p :: 2"),
  ]) == ["1 b p=2 relearn"]
}

test "copies of a card keep their ids and their marks when their notes move to another folder" {
  expect listing_after([
    cards_in("b", "p :: no"),
    cards_in("a", "p :: yes") + cards_in("b", "p :: yes"),
    cards_in("x/a", "p :: yes") + cards_in("x/b", "p :: yes"),
  ]) == ["1 x/b p=yes relearn", "2 x/a p=yes"]
}

fn copies(card: Card, among: [Card]) -> Int {
  among.count(other => other.question == card.question and other.answer == card.answer)
}

fn is_same_prompt(a: Card, b: Card) -> Bool { a.question == b.question and a.place == b.place }

fn expect_rules(before: Deck, found: [Card], now: Deck) {
  was_active = before.active_cards()
  is_active = now.active_cards()
  expect is_active.size == found.size
  for card in found {
    expect is_active.count(other => other == card) == found.count(other => other == card)
  }

  added = now.entries[before.entries.size..].map(entry => entry.card)
  for at, was in before.entries {
    entry = now.entries[at]
    expect entry.id == was.id
    if was.retired { expect copies(was.card, [entry.card]) == 1 }
    if entry.retired {
      expect entry.card == was.card and entry.relearn == was.relearn
    }

    // A card that comes back gets its old id rather than a new one.
    if entry.retired { expect copies(was.card, added) == 0 }

    if entry.card.answer != was.card.answer or was.relearn { expect entry.relearn }
    if not was.retired and copies(was.card, was_active) == 1 and copies(was.card, found) == 1 {
      expect not entry.retired and copies(was.card, [entry.card]) == 1
    }

    // If this question had one answer here, and now has only another, she has to learn that.
    had = was_active.filter(card => is_same_prompt(card, entry.card))
    has = found.filter(card => is_same_prompt(card, entry.card))
    if not entry.retired
        and had is [old_card]
        and has is [card]
        and card.answer != old_card.answer {
      expect entry.relearn
    }
  }
}

test "the rules hold through any history of the notes" (history: List<List<Jotting>>) {
  var deck = Deck()
  for version in history {
    found = version.map(card_of)
    next = deck.updated(found).deck
    expect_rules(deck, found, next)
    expect next.updated(found).deck == next  // Running again changes nothing.
    deck = next
  }
}

// These have nothing to do with each other, so the test knows which cards are one card.
table Topic | questions: [Str; 2]                                         | answers: [Str; 2] {
  bats      | ["Do bats lay eggs?", "Do any bats lay eggs?"]              | ["no", "no!"]
  trial     | ["Was the trial randomized?", "Was this trial randomized?"] | ["no", "No"]
  light     | ["What is the speed of light?", "What's the speed of light?"] | ["c", "c."]
}

type Variant = Int where 0 <= it < 2
type Version { file: File, question: Variant, answer: Variant }
type Followed { topic: Topic, version: Version, retired: Bool = false, relearn: Bool = false }

fn Followed.card(self) -> Card {
  Card {
    kind: :question,
    context: "",
    question: @topic.questions[@version.question],
    answer: @topic.answers[@version.answer],
    place: Place { file: @version.file.name, parents: [] },
    line: 1,
  }
}

// Says which of the model's cards this version of a topic is, by the order in NOTES.md.
fn earlier_self(model: [Followed], topic: Topic, now: Version) -> Size? {
  active = model.find_where(was => was.topic == topic and not was.retired)
  if active is some(at) and model[at].version.question == now.question {
    if model[at].version.answer == now.answer or model[at].version.file == now.file { return at }
  }

  model.find_where(was => was.topic == topic and was.version == now)
    else model.find_where(
      was => was.topic == topic and Version { ..was.version, file: now.file } == now
    )
    else active
}

test "each id stays with its own topic, as cards come, go, move and change" (
  history: List<[Version?; 3]>,
) {
  var deck = Deck(), model = List<Followed>()
  for versions in history {
    var next = model.map(was => Followed { ..was, retired: true }), found = List<Card>()
    for at, topic in Topic.all {
      version = versions[at] else continue
      now = Followed { topic, version }
      found.push(now.card())
      if earlier_self(model, topic, version) is some(index) {
        was_studying_another_answer = model.any(was => {
          was.topic == topic
            and not was.retired
            and was.version.question == version.question
            and was.version.answer != version.answer
        })

        relearn = model[index].relearn
          or model[index].version.answer != version.answer
          or was_studying_another_answer
        next[index] = Followed { ..now, relearn }
      } else {
        next.push(now)
      }
    }

    model = next
    deck = deck.updated(found).deck
    expect deck.entries.map(entry => (entry.card, entry.retired, entry.relearn))
      == model.map(each => (each.card(), each.retired, each.relearn))
  }
}
