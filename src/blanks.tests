// These tests write paragraphs whose phrases' numbers are known beforehand.
import random
import ./cards { Card }
import ./deck { Deck }
import ./samples { File, cards_in, deck_after, last_report }

// Some begin alike, and some begin like the gap that stands in for them.
table Phrase | text: Str {
  short      | "θ"
  longer     | "θ band"
  other      | "alpha"
  link       | "[[CA1]]"
  cut_short  | "[...] rhythm"
}

// An elision in a quotation looks just like a gap.
type Part = hidden(Phrase) | shown(Phrase) | elision
type Parts = List<Part> where it.size <= 6
type Version { file: File, is_lower: Bool, paragraphs: [Parts; 2] }

const openings = ["In sleeping rats we recorded", "- Which bands? :: By convention"]

fn Version.cards(self) -> List<Card> {
  var note = if @is_lower { "\n\n" } else { "" }
  for at, parts in @paragraphs {
    words = parts.map(part => match part {
      :hidden(phrase) => "\{\{{phrase.text}}}"
      :shown(phrase) => copy phrase.text
      :elision => "[...]"
    })

    note.add("{openings[at]} {words.join(" ")}\n\n")
  }

  cards_in(@file.name, note)
}

// Returns a hidden phrase's number, and how many phrases its paragraph has.
fn Version.number_of(self, card: Card) -> (Int, Int)? {
  if card.kind is not :hidden_phrase { return none }
  var phrases = List<Text>()
  for part in @paragraphs[try openings.find_where(opening => is_opened_by(card, opening))] {
    if part is :hidden(phrase) { _ = phrases.push_unique(phrase.text) }
  }

  (1 + try phrases.find(card.answer), phrases.size)
}

fn is_opened_by(card: Card, opening: Str) -> Bool {
  card.question.starts_with(opening.trim_prefix("- "))
}

// After an earlier version, some cards are retired, and the ids aren't in the order written.
fn learned(earlier: Version, current: Version) -> Deck {
  var studied = deck_after([earlier.cards(), current.cards()])
  studied.mark_relearned(studied.entries.map(entry => entry.id))
  studied
}

fn is_unrepeated(parts: [Part], phrase: Phrase) -> Bool {
  parts.count(part => part == :hidden(phrase)) == 1
}

test "after any two unrepeated phrases are swapped, neither one's card is left unmarked" (
  earlier: Version,
  current: Version,
  file: File,
  is_lower: Bool,
) {
  was = learned(earlier, current)
  for at, parts in current.paragraphs {
    for second in 0..parts.size {
      for first in 0..second {
        (:hidden(left), :hidden(right)) = (parts[first], parts[second]) else continue
        if not (is_unrepeated(parts, left) and is_unrepeated(parts, right)) { continue }
        var swapped = Version { ..current, file, is_lower }
        swapped.paragraphs[at].swap(first, second)
        now = was.updated(swapped.cards()).deck
        for index, entry in was.entries {
          is_swapped = not entry.retired
            and is_opened_by(entry.card, openings[at])
            and [left.text, right.text].has(entry.card.answer)
          if is_swapped {
            expect now.entries[index].retired or now.entries[index].relearn
          }
        }
      }
    }
  }
}

test "a phrase that keeps its answer is marked just if it has another number, out of as many" (
  earlier: Version,
  current: Version,
  later: Version,
) {
  was = learned(earlier, current)
  var turned = current
  for edit parts in turned.paragraphs { parts.reverse() }
  for edited in [later, turned] {
    now = was.updated(edited.cards()).deck
    for index, entry in was.entries {
      next = now.entries[index]
      if entry.retired or next.retired or next.card.answer != entry.card.answer { continue }
      is_renumbered = current.number_of(entry.card) is some((old_number, old_count))
        and edited.number_of(next.card) is some((number, count))
        and count == old_count
        and number != old_number
      had_another_answer = current.cards()
        .any(card => card.question == next.card.question and card.answer != next.card.answer)
      if is_renumbered and next.card.question != entry.card.question {
        expect next.relearn
      } else if not had_another_answer {
        expect not next.relearn
      }
    }
  }
}

test "each phrase's number is found from the cards, whatever order they're in" (
  version: Version,
  seed: u64,
) {
  var shuffled = version.cards(), rng = random.new(seed)
  rng.shuffle(edit shuffled)
  found = Blanks(shuffled)
  for card in shuffled {
    expect found.filled_by(card).map(blank => (blank.number, blank.out_of))
      == version.number_of(card)
  }
}

fn marked_answers(earlier: List<Card>, later: List<Card>) -> List<Text> {
  now = deck_after([earlier, later])
  now.entries.filter(entry => entry.relearn).map(entry => entry.card.answer)
}

test "the phrases of a sentence that's only turned around are marked" {
  expect marked_answers(
    cards_in("a", `{{Actin}} binds {{myosin}} in muscle`),
    cards_in("a", `In muscle, {{myosin}} binds {{Actin}}`),
  ) == ["Actin", "myosin"]
}

test "a phrase whose question is the same isn't marked, even if it has another number" {
  expect marked_answers(
    cards_in("a", `{{Actin}} binds {{myosin}} with ATP`),
    cards_in("a", `Actin binds {{myosin}} with {{ATP}}`),
  ).is_empty()
}

test "the phrases of each entry in a glossary are numbered apart" {
  earlier = cards_in("a", `Cycle :: first {{sleep}}, then {{waking}}`)
  later =
    cards_in("a", "Cycle :: first \{\{waking}}, then \{\{sleep}}\nion ::: a \{\{charged}} atom")
  expect marked_answers(earlier, later) == ["first waking, then sleep", "sleep", "waking"]
}

test "hidden phrases that trade places are both to be relearned" {
  expect last_report([
    cards_in("eeg.md", `Alpha is {{4-8 Hz}} and theta is {{8-12 Hz}}.`),
    cards_in("eeg.md", `Alpha is {{8-12 Hz}} and theta is {{4-8 Hz}}.`),
  ])
    == [
      "reworded #1 eeg.md:1: Alpha is 8-12 Hz and theta is [...].",
      "  old question: Alpha is [...] and theta is 8-12 Hz.",
      "  relearn: 4-8 Hz (it fills another blank now)",
      "reworded #2 eeg.md:1: Alpha is [...] and theta is 4-8 Hz.",
      "  old question: Alpha is 4-8 Hz and theta is [...].",
      "  relearn: 8-12 Hz (it fills another blank now)",
      "2 cards: 0 new, 0 restored, 0 moved, 2 reworded, 0 retired; 2 to relearn",
    ]
}

test "a phrase isn't marked if it keeps its number, or if its item has gained a phrase" {
  earlier = "- The order is \{\{encoding}}, then \{\{retrieval}}, then \{\{storage}}.\n"
    + `- Spindles come in stage {{N2}}.`
  later = "- The order is \{\{encoding}}, then \{\{storage}}, then \{\{retrieval}}.\n"
    + `- {{Spindles}} come in sleep stage {{N2}}.`
  expect last_report([cards_in("memory.md", earlier), cards_in("memory.md", later)]) == [
    "reworded #1 memory.md:1: The order is [...], then storage, then retrieval.",
    "  old question: The order is [...], then retrieval, then storage.",
    "reworded #2 memory.md:1: The order is encoding, then storage, then [...].",
    "  old question: The order is encoding, then [...], then storage.",
    "  relearn: retrieval (it fills another blank now)",
    "reworded #3 memory.md:1: The order is encoding, then [...], then retrieval.",
    "  old question: The order is encoding, then retrieval, then [...].",
    "  relearn: storage (it fills another blank now)",
    "reworded #4 memory.md:2: Spindles come in sleep stage [...].",
    "  old question: Spindles come in stage [...].",
    "new #5 memory.md:2: [...] come in sleep stage N2.",
    "5 cards: 1 new, 0 restored, 0 moved, 4 reworded, 0 retired; 2 to relearn",
  ]
}

test "another blank is only given as the reason for a new mark that has no other" {
  sentence = `Alpha is {{slow}} and theta is {{fast}}.`
  forward = cards_in("a", sentence)
  backward = cards_in("a", `Alpha is {{fast}} and theta is {{slow}}.`)
  expect last_report([backward, forward, backward]).all(line => not line.contains("relearn: "))

  // Two cards asked the question that "fast" now answers, so it takes the id of neither.
  others = "\n\nAlpha is [...] and theta is slow. :: x\nAlpha is [...] and theta is slow. :: y"
  reported = last_report([cards_in("a", sentence + others), backward])
  expect reported.filter(line => line.contains("relearn: ")) == [
    "  relearn: slow (it fills another blank now)",
    "  relearn: fast (the same question had another answer)",
  ]
}
