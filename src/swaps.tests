// These tests swap answers between cards, often while editing the notes in other ways, and look at
// what she's asked to study again. blanks.tests swaps the hidden phrases within one paragraph.
import unicode
import ./cards { Card }
import ./deck { Deck, Entry }
import ./samples { File, cards_in, deck_after, last_report, listing_after }

test "cards that trade answers keep their wording's identity, and are both relearned" {
  expect listing_after([
    cards_in("a", "p :: yes") + cards_in("b", "p :: no"),
    cards_in("a", "p :: no") + cards_in("b", "p :: yes"),
  ]) == ["1 b p=yes relearn", "2 a p=no relearn"]
}

test "cards that trade answers are both relearned if their note or their headings are renamed" {
  expect listing_after([
    cards_in("a", "# X\np :: yes\n# Y\np :: no"),
    cards_in("b", "# X\np :: no\n# Y\np :: yes"),
  ]) == ["1 b p=yes relearn", "2 b p=no relearn"]
  expect listing_after([
    cards_in("a", "# X\np :: yes") + cards_in("b", "# Y\np :: no"),
    cards_in("a", "# V\np :: no") + cards_in("b", "# W\np :: yes"),
  ]) == ["1 b p=yes relearn", "2 a p=no relearn"]
}

test "cards that trade answers are both relearned if one question is tidied into the other" {
  expect listing_after([
    cards_in("a", "p :: yes") + cards_in("b", "P? :: no"),
    cards_in("a", "P? :: no") + cards_in("b", "P? :: yes"),
  ]) == ["1 b P?=yes relearn", "2 a P?=no relearn"]
}

test "a card that moves and goes back to a retired answer is relearned" {
  expect listing_after([
    cards_in("a", "p :: 5"),
    [],
    cards_in("a", "p :: 10"),
    cards_in("b", "p :: 5"),
  ]) == ["1 b p=5 relearn", "2 a p=10 retired"]
}

test "a card isn't relearned for its neighbor's sake" {
  expect listing_after([
    cards_in("a", "p :: 1") + cards_in("b", "p :: 2"),
    cards_in("a", "p :: 1\np :: 2"),
  ]) == ["1 a p=1", "2 a p=2"]
  expect listing_after([cards_in("a", "p :: 1\np :: 2"), cards_in("a", "p :: 1")])
    == ["1 a p=1", "2 a p=2 retired"]
}

test "the report says why a card with the same answer is to be relearned" {
  expect last_report([
    cards_in("a", "p :: yes") + cards_in("b", "p :: no"),
    cards_in("b", "p :: yes"),
  ]).has("  relearn: yes (the same question had another answer)")
}

fn cards_in_all(notes: [(Str, Text)]) -> List<Card> {
  notes.flat_map(((file, note)) => cards_in(file, note))
}

test "answers that are swapped while their questions are tidied are both to be relearned" {
  earlier = cards_in_all([
    ("capitals.md", "Capital of Slovakia :: Ljubljana\nCapital of Slovenia :: Bratislava"),
    ("drugs.md", "## Caffeine\nhalf life? :: 2 hours\n## Nicotine\nhalf life? :: 5 hours"),
    ("eeg.md", "- Alpha waves are \{\{4-8 Hz}}\n- Theta waves are \{\{8-12 Hz}}"),
    ("sleep.md", "- stage one lasts \{\{5 minutes}}\n- stage two lasts \{\{20 minutes}}"),
  ])
  later = cards_in_all([
    ("capitals.md", "Capital of Slovakia? :: Bratislava\nCapital of Slovenia? :: Ljubljana"),
    ("drugs.md", "## Caffeine\nHalf-life? :: 5 hours\n## Nicotine\nHalf-life? :: 2 hours"),
    ("eeg.md", "- Alpha waves are \{\{8-12 Hz}}.\n- Theta waves are \{\{4-8 Hz}}."),
    ("sleep.md", "- Stage two lasts \{\{20 minutes}}.\n- Stage one lasts \{\{5 minutes}}."),
  ])
  expect last_report([earlier, later]) == [
    "reworded #1 capitals.md:1: Capital of Slovakia?",
    "  old question: Capital of Slovakia",
    "  old answer: Ljubljana",
    "  relearn: Bratislava",
    "reworded #2 capitals.md:2: Capital of Slovenia?",
    "  old question: Capital of Slovenia",
    "  old answer: Bratislava",
    "  relearn: Ljubljana",
    "reworded #3 drugs.md:2: Half-life?",
    "  old question: half life?",
    "  old answer: 2 hours",
    "  relearn: 5 hours",
    "reworded #4 drugs.md:4: Half-life?",
    "  old question: half life?",
    "  old answer: 5 hours",
    "  relearn: 2 hours",
    "reworded #5 eeg.md:1: Alpha waves are [...].",
    "  old question: Alpha waves are [...]",
    "  old answer: 4-8 Hz",
    "  relearn: 8-12 Hz",
    "reworded #6 eeg.md:2: Theta waves are [...].",
    "  old question: Theta waves are [...]",
    "  old answer: 8-12 Hz",
    "  relearn: 4-8 Hz",
    "reworded #7 sleep.md:2: Stage one lasts [...].",
    "  old question: stage one lasts [...]",
    "reworded #8 sleep.md:1: Stage two lasts [...].",
    "  old question: stage two lasts [...]",
    "8 cards: 0 new, 0 restored, 0 moved, 8 reworded, 0 retired; 6 to relearn",
  ]
}

test "answers that are traded while a heading above both is renamed are both to be relearned" {
  earlier = cards_in_all([
    ("drugs.md", "# Drugs\n## Caffeine\nHalf-life? :: 2 hours\n## Nicotine\nHalf-life? :: 5 hours"),
    (
      "naps.md",
      "# Naps\n## Study 1\n- Methods\n  - Sample size? :: 34\n"
        + "## Study 2\n- Methods\n  - Sample size? :: 86",
    ),
    ("waves.md", "# Waves\n## Alpha\nRange? :: 8-12 Hz\n## Theta\nRange? :: 4-8 Hz"),
  ])
  later = cards_in_all([
    (
      "drugs.md",
      "# Stimulants\n## Caffeine\nHalf-life? :: 5 hours\n## Nicotine\nHalf-life? :: 2 hours",
    ),
    (
      "naps.md",
      "# Napping\n## Study 1\n- Methods\n  - Sample size? :: 86\n"
        + "## Study 2\n- Methods\n  - Sample size? :: 34",
    ),
    ("waves.md", "# Rhythms\n## Alpha\nRange? :: 8-12 Hz\n## Theta\nRange? :: 4-8 Hz"),
  ])
  expect last_report([earlier, later]) == [
    "moved #1 drugs.md:5: Half-life?",
    "  from: drugs.md > Drugs > Caffeine",
    "  to: drugs.md > Stimulants > Nicotine",
    "  relearn: 2 hours (the same question had another answer)",
    "moved #2 drugs.md:3: Half-life?",
    "  from: drugs.md > Drugs > Nicotine",
    "  to: drugs.md > Stimulants > Caffeine",
    "  relearn: 5 hours (the same question had another answer)",
    "moved #3 naps.md:7: Sample size?",
    "  from: naps.md > Naps > Study 1 > Methods",
    "  to: naps.md > Napping > Study 2 > Methods",
    "  relearn: 34 (the same question had another answer)",
    "moved #4 naps.md:4: Sample size?",
    "  from: naps.md > Naps > Study 2 > Methods",
    "  to: naps.md > Napping > Study 1 > Methods",
    "  relearn: 86 (the same question had another answer)",
    "moved #5 waves.md:3: Range?",
    "  from: waves.md > Waves > Alpha",
    "  to: waves.md > Rhythms > Alpha",
    "moved #6 waves.md:5: Range?",
    "  from: waves.md > Waves > Theta",
    "  to: waves.md > Rhythms > Theta",
    "6 cards: 0 new, 0 restored, 6 moved, 0 reworded, 0 retired; 4 to relearn",
  ]
}

// Each is much like the one beside it, so a guess by likeness would go by the answers.
table Subject | words: Str {
  alpha       | "größe of an alpha wave"
  theta       | "größe of a theta wave"
  below       | "sign of x < 0"
  above       | "sign of x > 0"
}

type Tidying = untidied | full_stop | shouted | hyphenated | run_together | quoted

fn Tidying.apply(self, words: Str) -> Text {
  match self {
    :untidied => words
    :full_stop => "{words}."
    :shouted => unicode.upper(words)
    :hyphenated => "¿{words.replace(" of ", "-of – ")}?"
    :run_together => words.replace(" of ", "of ")
    :quoted => "“*{words.replace("of", "`of`")}*”…"
  }
}

type Section = top | caffeine | nicotine
type Slot { file: File, section: Section, subject: Subject, is_hidden: Bool }
type Answer = slow | fast | unknown
type Tidied { slot: Slot, answer: Answer, earlier: Tidying, later: Tidying }
type Tidieds = List<Tidied> where it.size <= 6

fn Slot.card(self, tidying: Tidying, answer: Str) -> Card {
  heading = if @section is :top { "" } else { "# {@section.name}" }
  question = tidying.apply(@subject.words)
  text = if @is_hidden { "\{\{{answer}}} is {question}" } else { "{question} :: {answer}" }

  // Hidden phrases with the same line would be in the same paragraph.
  above = "\n".repeat(1 + Int(@section) * Subject.all.size + Int(@subject))
  cards_in(@file.name, "{heading}{above}{text}")[0]
}

// A question that's asked twice in one place has no one answer there.
fn one_in_each_slot(cards: [Tidied]) -> List<Tidied> {
  Map.of(cards, card => (card.slot, copy card)).values()
}

// A new card is learned from the start.
fn is_to_study(card: Card, was: Deck, now: Deck) -> Bool {
  now.entries.any(entry => {
    not entry.retired and entry.card == card and (entry.relearn or entry.id > was.entries.size)
  })
}

test "any two answers that are swapped are to be studied, however each question is tidied" (
  drawn: Tidieds,
) {
  cards = one_in_each_slot(drawn)
  was = Deck().updated(cards.map(each => each.slot.card(each.earlier, each.answer.name))).deck
  for second in 0..cards.size {
    for first in 0..second {
      var answers = cards.map(each => each.answer)
      if answers[first] == answers[second] { continue }
      answers.swap(first, second)
      later =
        List.filled_by(cards.size, at => { cards[at].slot.card(cards[at].later, answers[at].name) })

      now = was.updated(later).deck
      expect is_to_study(later[first], was, now) and is_to_study(later[second], was, now)
    }
  }
}

// No answer is used twice, so no card's wording can turn up in another slot.
test "a tidied question keeps its id, and is marked just if its answer has changed" (
  drawn: Tidieds,
) {
  cards = one_in_each_slot(drawn)
  earlier = List.filled_by(cards.size, at => cards[at].slot.card(cards[at].earlier, "{at}"))
  later = List.filled_by(cards.size, at => {
    answer = if cards[at].answer is :unknown { "unknown {9 - at}" } else { "{at}" }
    cards[at].slot.card(cards[at].later, answer)
  })

  now = deck_after([earlier, later.reversed()])
  expect now.entries.map(entry => (entry.card, entry.relearn))
    == List.filled_by(cards.size, at => (later[at], cards[at].answer is :unknown))
}

// One question is asked under several of these, as headings or as list items.
type Title = caffeine | methods | sample
type Titles = List<Title> where 1 <= it.size <= 3
type Asked { titles: Titles, learned: Answer, corrected: Answer }
type Askeds = List<Asked> where it.size <= 5

// The headings above them all.
table Top | headings: Str {
  absent  | ""
  drugs   | "# Drugs"
  renamed | "# Stimulants"
  oral    | "# Drugs\n## Oral"
  inhaled | "# Drugs\n## Inhaled"
}

fn Asked.card(self, top: Top, are_items: Bool, answer: Answer) -> Card {
  var note = copy top.headings
  for at, title in @titles {
    marker = if are_items { "{" ".repeat(at)}-" } else { "#".repeat(at + 3) }
    note.add("\n{marker} {title.name}")
  }

  cards_in("a", "{note}\n    - Half-life? :: {answer.name}")[0]
}

// It's a limit that a card can't be told from one that has all of its titles, and more above them.
fn Asked.stands_out(self, all: [Asked]) -> Bool {
  all.count(other => other.titles.last_items(@titles.size) == @titles) == 1
}

test "just the answers that have changed are to be studied, whatever happens to headings above all" (
  drawn: Askeds,
  earlier: Top,
  later: Top,
  are_items: Bool,
) {
  asked = Map.of(drawn, each => (copy each.titles, copy each)).values()
  was = Deck().updated(asked.map(each => each.card(earlier, are_items, each.learned))).deck
  cards = asked.map(each => each.card(later, are_items, each.corrected))
  now = was.updated(cards).deck
  for at, each in asked {
    if each.corrected != each.learned {
      if each.stands_out(asked) { expect is_to_study(cards[at], was, now) }
    } else if asked.count(other => [other.learned, other.corrected].has(each.learned)) == 1 {
      // Copies that move may trade ids, so this is only sure of a card that has none.
      expect not is_to_study(cards[at], was, now)
    }
  }

  // With the same answers, the new headings alone mark nothing.
  retitled = was.updated(asked.map(each => each.card(later, are_items, each.learned))).deck
  expect retitled.count_to_relearn() == 0 and retitled.entries.size == asked.size
}

// She asks the same question of four papers. Each N becomes the paper's number.
table Layout   | file: Str    | heading: Str {
  by_name      | "N.md"       | ""
  by_name_only | "N.md"       | "# Methods"
  by_folder    | "N/notes.md" | "# Methods"
  by_heading   | "all.md"     | "# N"
  by_both      | "N.md"       | "# N"
}

type Refiling = nothing | move_folder | rename_notes | retitle
type Verdict = yes | no | unclear

// Says whether the papers can still be told apart by something that hasn't changed.
fn Layout.survives(self, refiling: Refiling) -> Bool {
  match refiling {
    :nothing | :move_folder => true
    :rename_notes => @heading.contains("N")
    :retitle => @file.contains("N")
  }
}

fn Layout.card(self, paper: Int, verdict: Verdict, refiling: Refiling = :nothing) -> Card {
  folder = if refiling is :move_folder { "done/2020" } else { "inbox" }
  file = if refiling is :rename_notes { "on {@file}" } else { @file }
  heading = if refiling is :retitle { "{@heading} again" } else { @heading }
  note = "{heading}\n\nRandomized? :: {verdict.name}".replace("N", "{paper}")
  cards_in("{folder}/{file}".replace("N", "{paper}"), note)[0]
}

fn entry_of(deck: Deck, card: Card) -> Entry {
  deck.entries.first_where(entry => not entry.retired and entry.card == card)
    else panic("each card in the notes is in the deck")
}

test "refiling the notes leaves each paper's card with its id, and marks none" (
  layout: Layout,
  refiling: Refiling,
  verdicts: [Verdict; 4],
  is_out_of_order: Bool,
) {
  if not layout.survives(refiling) { return }
  earlier = List.filled_by(4, paper => layout.card(paper, verdicts[paper]))
  later = List.filled_by(4, paper => layout.card(paper, verdicts[paper], refiling))

  // The ids aren't in the order of the notes, unless she read the papers in that order.
  was = deck_after([earlier[2 * Int(is_out_of_order)..], earlier])
  now = was.updated(later).deck
  for paper, card in later {
    expect entry_of(now, card) == Entry { ..entry_of(was, earlier[paper]), card }
  }
}

test "just the papers whose answers have changed are to be studied, however the notes are refiled" (
  layout: Layout,
  refiling: Refiling,
  learned: [Verdict; 4],
  corrected: [Verdict; 4],
) {
  if not layout.survives(refiling) { return }
  was = Deck().updated(List.filled_by(4, paper => layout.card(paper, learned[paper]))).deck
  later = List.filled_by(4, paper => layout.card(paper, corrected[paper], refiling))
  now = was.updated(later).deck
  for paper, card in later {
    entry = entry_of(now, card)
    is_new = entry.id > was.entries.size
    expect (entry.relearn or is_new) == (corrected[paper] != learned[paper])
  }
}
