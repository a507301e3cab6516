import ./cards { Card }
import ./samples { Jotting, card_of, cards_in, deck_after }

// Runs an update for each version of the notes, and describes the last.
fn last_report(versions: [List<Card>]) -> List<Text> {
  before = deck_after(versions[..versions.size - 1])
  describe(before, before.updated(versions[versions.size - 1]))
}

test "each kind of change is listed and counted" {
  expect last_report([
    cards_in("a", "back :: 0"),
    cards_in("a", "same :: 1\ngoes :: 2\nfixed :: 3\ngone :: 4\nboth :: 5"),
    cards_in("a", "fresh :: 6\nsame :: 1\nfixed :: 7\nback :: 0")
      + cards_in("b", "# H\ngoes :: 2\nboth :: 8"),
  ])
    == [
      "restored #1 a:4: back",
      "moved #3 b:2: goes",
      "  from: a",
      "  to: b > H",
      "reworded #4 a:3: fixed",
      "  old answer: 3",
      "  relearn: 7",
      "retired #5 a:4: gone",
      "moved, reworded #6 b:3: both",
      "  from: a",
      "  to: b > H",
      "  old answer: 5",
      "  relearn: 8",
      "new #7 a:1: fresh",
      "6 cards: 1 new, 1 restored, 2 moved, 2 reworded, 1 retired; 2 to relearn",
    ]
}

test "a change is reported once" {
  expect last_report([
    cards_in("a", "p :: 1\nq :: 2"),
    cards_in("a", "p :: 3"),
    cards_in("a", "\n\np :: 3"),
  ]) == ["1 card: 0 new, 0 restored, 0 moved, 0 reworded, 0 retired; 1 to relearn"]
}

test "it says why a card with the same answer is to be relearned" {
  expect last_report([
    cards_in("a", "p :: yes") + cards_in("b", "p :: no"),
    cards_in("b", "p :: yes"),
  ]).has("  relearn: yes (the same question had another answer)")
}

test "hidden phrases that trade places are both to be relearned" {
  expect last_report([
    cards_in("eeg.md", `Alpha is {{4-8 Hz}} and theta is {{8-12 Hz}}.`),
    cards_in("eeg.md", `Alpha is {{8-12 Hz}} and theta is {{4-8 Hz}}.`),
  ])
    == [
      "reworded #1 eeg.md:1: Alpha is 8-12 Hz and theta is [...].",
      "  old question: Alpha is [...] and theta is 8-12 Hz.",
      "  relearn: 4-8 Hz (it fills another blank now)",
      "reworded #2 eeg.md:1: Alpha is [...] and theta is 4-8 Hz.",
      "  old question: Alpha is 4-8 Hz and theta is [...].",
      "  relearn: 8-12 Hz (it fills another blank now)",
      "2 cards: 0 new, 0 restored, 0 moved, 2 reworded, 0 retired; 2 to relearn",
    ]
}

test "a phrase that keeps its number isn't, and nor is one whose item has gained a phrase" {
  earlier = "- The order is \{\{encoding}}, then \{\{retrieval}}, then \{\{storage}}.\n"
    + `- Spindles come in stage {{N2}}.`
  later = "- The order is \{\{encoding}}, then \{\{storage}}, then \{\{retrieval}}.\n"
    + `- {{Spindles}} come in sleep stage {{N2}}.`
  expect last_report([cards_in("memory.md", earlier), cards_in("memory.md", later)]) == [
    "reworded #1 memory.md:1: The order is [...], then storage, then retrieval.",
    "  old question: The order is [...], then retrieval, then storage.",
    "reworded #2 memory.md:1: The order is encoding, then storage, then [...].",
    "  old question: The order is encoding, then [...], then storage.",
    "  relearn: retrieval (it fills another blank now)",
    "reworded #3 memory.md:1: The order is encoding, then [...], then retrieval.",
    "  old question: The order is encoding, then retrieval, then [...].",
    "  relearn: storage (it fills another blank now)",
    "reworded #4 memory.md:2: Spindles come in sleep stage [...].",
    "  old question: Spindles come in stage [...].",
    "new #5 memory.md:2: [...] come in sleep stage N2.",
    "5 cards: 1 new, 0 restored, 0 moved, 4 reworded, 0 retired; 2 to relearn",
  ]
}

test "another blank is only given as the reason for a new mark that has no other" {
  sentence = `Alpha is {{slow}} and theta is {{fast}}.`
  forward = cards_in("a", sentence)
  backward = cards_in("a", `Alpha is {{fast}} and theta is {{slow}}.`)
  expect last_report([backward, forward, backward]).all(line => not line.contains("relearn: "))

  // Two cards asked the question that "fast" now answers, so it takes the id of neither.
  others = "\n\nAlpha is [...] and theta is slow. :: x\nAlpha is [...] and theta is slow. :: y"
  reported = last_report([cards_in("a", sentence + others), backward])
  expect reported.filter(line => line.contains("relearn: ")) == [
    "  relearn: slow (it fills another blank now)",
    "  relearn: fast (the same question had another answer)",
  ]
}

fn cards_in_all(notes: [(Str, Text)]) -> List<Card> {
  notes.flat_map(((file, note)) => cards_in(file, note))
}

test "answers that are swapped while their questions are tidied are both to be relearned" {
  earlier = cards_in_all([
    ("capitals.md", "Capital of Slovakia :: Ljubljana\nCapital of Slovenia :: Bratislava"),
    ("drugs.md", "## Caffeine\nhalf life? :: 2 hours\n## Nicotine\nhalf life? :: 5 hours"),
    ("eeg.md", "- Alpha waves are \{\{4-8 Hz}}\n- Theta waves are \{\{8-12 Hz}}"),
    ("sleep.md", "- stage one lasts \{\{5 minutes}}\n- stage two lasts \{\{20 minutes}}"),
  ])
  later = cards_in_all([
    ("capitals.md", "Capital of Slovakia? :: Bratislava\nCapital of Slovenia? :: Ljubljana"),
    ("drugs.md", "## Caffeine\nHalf-life? :: 5 hours\n## Nicotine\nHalf-life? :: 2 hours"),
    ("eeg.md", "- Alpha waves are \{\{8-12 Hz}}.\n- Theta waves are \{\{4-8 Hz}}."),
    ("sleep.md", "- Stage two lasts \{\{20 minutes}}.\n- Stage one lasts \{\{5 minutes}}."),
  ])
  expect last_report([earlier, later]) == [
    "reworded #1 capitals.md:1: Capital of Slovakia?",
    "  old question: Capital of Slovakia",
    "  old answer: Ljubljana",
    "  relearn: Bratislava",
    "reworded #2 capitals.md:2: Capital of Slovenia?",
    "  old question: Capital of Slovenia",
    "  old answer: Bratislava",
    "  relearn: Ljubljana",
    "reworded #3 drugs.md:2: Half-life?",
    "  old question: half life?",
    "  old answer: 2 hours",
    "  relearn: 5 hours",
    "reworded #4 drugs.md:4: Half-life?",
    "  old question: half life?",
    "  old answer: 5 hours",
    "  relearn: 2 hours",
    "reworded #5 eeg.md:1: Alpha waves are [...].",
    "  old question: Alpha waves are [...]",
    "  old answer: 4-8 Hz",
    "  relearn: 8-12 Hz",
    "reworded #6 eeg.md:2: Theta waves are [...].",
    "  old question: Theta waves are [...]",
    "  old answer: 8-12 Hz",
    "  relearn: 4-8 Hz",
    "reworded #7 sleep.md:2: Stage one lasts [...].",
    "  old question: stage one lasts [...]",
    "reworded #8 sleep.md:1: Stage two lasts [...].",
    "  old question: stage two lasts [...]",
    "8 cards: 0 new, 0 restored, 0 moved, 8 reworded, 0 retired; 6 to relearn",
  ]
}

test "so are answers that are traded while a heading above both is renamed" {
  earlier = cards_in_all([
    ("drugs.md", "# Drugs\n## Caffeine\nHalf-life? :: 2 hours\n## Nicotine\nHalf-life? :: 5 hours"),
    (
      "naps.md",
      "# Naps\n## Study 1\n- Methods\n  - Sample size? :: 34\n"
        + "## Study 2\n- Methods\n  - Sample size? :: 86",
    ),
    ("waves.md", "# Waves\n## Alpha\nRange? :: 8-12 Hz\n## Theta\nRange? :: 4-8 Hz"),
  ])
  later = cards_in_all([
    (
      "drugs.md",
      "# Stimulants\n## Caffeine\nHalf-life? :: 5 hours\n## Nicotine\nHalf-life? :: 2 hours",
    ),
    (
      "naps.md",
      "# Napping\n## Study 1\n- Methods\n  - Sample size? :: 86\n"
        + "## Study 2\n- Methods\n  - Sample size? :: 34",
    ),
    ("waves.md", "# Rhythms\n## Alpha\nRange? :: 8-12 Hz\n## Theta\nRange? :: 4-8 Hz"),
  ])
  expect last_report([earlier, later]) == [
    "moved #1 drugs.md:5: Half-life?",
    "  from: drugs.md > Drugs > Caffeine",
    "  to: drugs.md > Stimulants > Nicotine",
    "  relearn: 2 hours (the same question had another answer)",
    "moved #2 drugs.md:3: Half-life?",
    "  from: drugs.md > Drugs > Nicotine",
    "  to: drugs.md > Stimulants > Caffeine",
    "  relearn: 5 hours (the same question had another answer)",
    "moved #3 naps.md:7: Sample size?",
    "  from: naps.md > Naps > Study 1 > Methods",
    "  to: naps.md > Napping > Study 2 > Methods",
    "  relearn: 34 (the same question had another answer)",
    "moved #4 naps.md:4: Sample size?",
    "  from: naps.md > Naps > Study 2 > Methods",
    "  to: naps.md > Napping > Study 1 > Methods",
    "  relearn: 86 (the same question had another answer)",
    "moved #5 waves.md:3: Range?",
    "  from: waves.md > Waves > Alpha",
    "  to: waves.md > Rhythms > Alpha",
    "moved #6 waves.md:5: Range?",
    "  from: waves.md > Waves > Theta",
    "  to: waves.md > Rhythms > Theta",
    "6 cards: 0 new, 0 restored, 6 moved, 0 reworded, 0 retired; 4 to relearn",
  ]
}

// What a reader can learn of a card from the reports.
type Known {
  path: Text,
  question: Text,
  answer: Text,
  retired: Bool = false,
  relearn: Bool = false,
}

fn known(deck: Deck) -> List<Known> {
  deck.entries.map(entry => {
    card = entry.card
    var where_it_is = copy card.place.file
    for parent in card.place.parents { where_it_is.add(" > {parent}") }
    Known {
      path: where_it_is,
      question: card.question,
      answer: card.answer,
      retired: entry.retired,
      relearn: entry.relearn,
    }
  })
}

// Applies the lines below a card's own. Each old value that they give has to be the true one.
fn Known.follow(edit self, question: Str, indented: [Text]) {
  var told = Map<Text, Text>()
  for line in indented {
    (label, some(value)) = line.trim().cut_text(": ") else panic("a detail has a label")
    told[label] = value.trim_suffix(" (the same question had another answer)")
  }

  path = told.get("to") else copy @path
  answer = told.get("relearn") else copy @answer
  expect told.get("from") == if path != @path { @path } else { none }
  expect told.get("old question") == if question != @question { @question } else { none }
  expect told.get("old answer") == if answer != @answer { @answer } else { none }
  self = Known { ..self, path, question, answer, relearn: @relearn or told.has("relearn") }
}

// Works out the later deck from the earlier one and the report. `now` only supplies the rest of a
// new card, and the line numbers.
fn expect_true_report(report: [Text], was: Deck, now: Deck) {
  var cards = known(was), labels = List<Text>()
  for at, line in report[..report.size - 1] {
    (before_id, some(rest)) = line.cut_text(" #") else continue
    (digits, some(located)) = rest.cut(' ') else panic("a card's line has its source")
    (source, some(question)) = located.cut_text(": ") else panic("a card's line has its question")
    index = (digits.to_int() else panic("an id is a number")) - 1
    expect source == "{now.entries[index].card.place.file}:{now.entries[index].card.line}"

    said = before_id.split_text(", ")
    labels.append(said.map(label => copy label))
    if said == ["new"] {
      expect index == cards.size
      cards.push(Known { ..known(now)[index], question, retired: false, relearn: false })
      continue
    }

    earlier = copy cards[index]
    edit card = cards[index]
    below = report[at + 1..]
    card.follow(question, below[..below.find_where(each => not each.starts_with(" ")) else 0])
    if said.has("restored") or said.has("retired") { card.retired = said.has("retired") }
    expect card != earlier and not said.has("new")
    expect said.has("restored") == (earlier.retired and not card.retired)
    expect said.has("moved") == (card.path != earlier.path)
    expect said.has("reworded")
      == (card.question != earlier.question or card.answer != earlier.answer)
  }

  expect cards == known(now)
  active = cards.filter(card => not card.retired)
  totals = ["new", "restored", "moved", "reworded", "retired"].map(
    label => "{labels.count(each => each == label)} {label}"
  )
  to_relearn = active.count(card => card.relearn)
  expect report.last()
    == "{active.size.with_noun("card", "cards")}: {totals.join(", ")}; {to_relearn} to relearn"
}

type Notes = List<Jotting> where it.size <= 12

test "the report tells all that happened to the deck, and nothing else" (history: List<Notes>) {
  var deck = Deck()
  for version in history {
    // Line numbers change too, which isn't worth reporting.
    found = List.filled_by(version.size, at => Card {
      ..card_of(version[at]),
      line: deck.entries.size + at + 1,
    })

    updated = deck.updated(found)
    expect_true_report(describe(deck, updated), deck, updated.deck)
    deck = updated.deck
    if version.size % 2 == 1 { deck.mark_relearned(deck.entries.map(entry => entry.id)) }
  }
}
