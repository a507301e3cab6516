import ./cards { Card }
import ./samples { Jotting, card_of, cards_in, last_report }

test "each kind of change is listed and counted" {
  expect last_report([
    cards_in("a", "back :: 0"),
    cards_in("a", "same :: 1\ngoes :: 2\nfixed :: 3\ngone :: 4\nboth :: 5"),
    cards_in("a", "fresh :: 6\nsame :: 1\nfixed :: 7\nback :: 0")
      + cards_in("b", "# H\ngoes :: 2\nboth :: 8"),
  ])
    == [
      "restored #1 a:4: back",
      "moved #3 b:2: goes",
      "  from: a",
      "  to: b > H",
      "reworded #4 a:3: fixed",
      "  old answer: 3",
      "  relearn: 7",
      "retired #5 a:4: gone",
      "moved, reworded #6 b:3: both",
      "  from: a",
      "  to: b > H",
      "  old answer: 5",
      "  relearn: 8",
      "new #7 a:1: fresh",
      "6 cards: 1 new, 1 restored, 2 moved, 2 reworded, 1 retired; 2 to relearn",
    ]
}

test "a change is reported once" {
  expect last_report([
    cards_in("a", "p :: 1\nq :: 2"),
    cards_in("a", "p :: 3"),
    cards_in("a", "\n\np :: 3"),
  ]) == ["1 card: 0 new, 0 restored, 0 moved, 0 reworded, 0 retired; 1 to relearn"]
}

// What a reader can learn of a card from the reports.
type Known {
  path: Text,
  question: Text,
  answer: Text,
  retired: Bool = false,
  relearn: Bool = false,
}

fn known(deck: Deck) -> List<Known> {
  deck.entries.map(entry => {
    card = entry.card
    var where_it_is = copy card.place.file
    for parent in card.place.parents { where_it_is.add(" > {parent}") }
    Known {
      path: where_it_is,
      question: card.question,
      answer: card.answer,
      retired: entry.retired,
      relearn: entry.relearn,
    }
  })
}

// Applies the lines below a card's own. Each old value that they give has to be the true one.
fn Known.follow(edit self, question: Str, indented: [Text]) {
  var told = Map<Text, Text>()
  for line in indented {
    (label, some(value)) = line.trim().cut_text(": ") else panic("a detail has a label")
    told[label] = value.trim_suffix(" (the same question had another answer)")
  }

  path = told.get("to") else copy @path
  answer = told.get("relearn") else copy @answer
  expect told.get("from") == if path != @path { @path } else { none }
  expect told.get("old question") == if question != @question { @question } else { none }
  expect told.get("old answer") == if answer != @answer { @answer } else { none }
  self = Known { ..self, path, question, answer, relearn: @relearn or told.has("relearn") }
}

// Works out the later deck from the earlier one and the report. `now` only supplies the rest of a
// new card, and the line numbers.
fn expect_true_report(report: [Text], was: Deck, now: Deck) {
  var cards = known(was), labels = List<Text>()
  for at, line in report[..report.size - 1] {
    (before_id, some(rest)) = line.cut_text(" #") else continue
    (digits, some(located)) = rest.cut(' ') else panic("a card's line has its source")
    (source, some(question)) = located.cut_text(": ") else panic("a card's line has its question")
    index = (digits.to_int() else panic("an id is a number")) - 1
    expect source == "{now.entries[index].card.place.file}:{now.entries[index].card.line}"

    said = before_id.split_text(", ")
    labels.append(said.map(label => copy label))
    if said == ["new"] {
      expect index == cards.size
      cards.push(Known { ..known(now)[index], question, retired: false, relearn: false })
      continue
    }

    earlier = copy cards[index]
    edit card = cards[index]
    below = report[at + 1..]
    card.follow(question, below[..below.find_where(each => not each.starts_with(" ")) else 0])
    if said.has("restored") or said.has("retired") { card.retired = said.has("retired") }
    expect card != earlier and not said.has("new")
    expect said.has("restored") == (earlier.retired and not card.retired)
    expect said.has("moved") == (card.path != earlier.path)
    expect said.has("reworded")
      == (card.question != earlier.question or card.answer != earlier.answer)
  }

  expect cards == known(now)
  active = cards.filter(card => not card.retired)
  totals = ["new", "restored", "moved", "reworded", "retired"].map(
    label => "{labels.count(each => each == label)} {label}"
  )
  to_relearn = active.count(card => card.relearn)
  expect report.last()
    == "{active.size.with_noun("card", "cards")}: {totals.join(", ")}; {to_relearn} to relearn"
}

type Notes = List<Jotting> where it.size <= 12

test "the report tells all that happened to the deck, and nothing else" (history: List<Notes>) {
  var deck = Deck()
  for version in history {
    // Line numbers change too, which isn't worth reporting.
    found = List.filled_by(version.size, at => Card {
      ..card_of(version[at]),
      line: deck.entries.size + at + 1,
    })

    updated = deck.updated(found)
    expect_true_report(describe(deck, updated), deck, updated.deck)
    deck = updated.deck
    if version.size % 2 == 1 { deck.mark_relearned(deck.entries.map(entry => entry.id)) }
  }
}
