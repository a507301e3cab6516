// These tests swap answers while editing the notes, and look at what she's asked to study again.
import unicode
import ./deck { Deck }
import ./samples { File, cards_in, deck_after }

// Each is much like the one beside it, so a guess by likeness would go by the answers.
table Subject | words: Str {
  alpha       | "größe of an alpha wave"
  theta       | "größe of a theta wave"
  below       | "sign of x < 0"
  above       | "sign of x > 0"
}

type Tidying = untidied | full_stop | shouted | hyphenated | run_together | quoted

fn Tidying.apply(self, words: Str) -> Text {
  match self {
    :untidied => words
    :full_stop => "{words}."
    :shouted => unicode.upper(words)
    :hyphenated => "¿{words.replace(" of ", "-of – ")}?"
    :run_together => words.replace(" of ", "of ")
    :quoted => "“*{words.replace("of", "`of`")}*”…"
  }
}

type Section = top | caffeine | nicotine
type Slot { file: File, section: Section, subject: Subject, is_hidden: Bool }
type Answer = slow | fast | unknown
type Tidied { slot: Slot, answer: Answer, earlier: Tidying, later: Tidying }
type Tidieds = List<Tidied> where it.size <= 6

fn Slot.card(self, tidying: Tidying, answer: Str) -> Card {
  heading = if @section is :top { "" } else { "# {@section.name}" }
  question = tidying.apply(@subject.words)
  text = if @is_hidden { "\{\{{answer}}} is {question}" } else { "{question} :: {answer}" }

  // Hidden phrases with the same line would be in the same paragraph.
  above = "\n".repeat(1 + Int(@section) * Subject.all.size + Int(@subject))
  cards_in(@file.name, "{heading}{above}{text}")[0]
}

// A question that's asked twice in one place has no one answer there.
fn one_in_each_slot(cards: [Tidied]) -> List<Tidied> {
  Map.of(cards, card => (card.slot, copy card)).values()
}

// A new card is learned from the start.
fn is_to_study(card: Card, was: Deck, now: Deck) -> Bool {
  now.entries.any(entry => {
    not entry.retired and entry.card == card and (entry.relearn or entry.id > was.entries.size)
  })
}

test "any two answers that are swapped are to be studied, however each question is tidied" (
  drawn: Tidieds,
) {
  cards = one_in_each_slot(drawn)
  was = Deck().updated(cards.map(each => each.slot.card(each.earlier, each.answer.name))).deck
  for second in 0..cards.size {
    for first in 0..second {
      var answers = cards.map(each => each.answer)
      if answers[first] == answers[second] { continue }
      answers.swap(first, second)
      later =
        List.filled_by(cards.size, at => { cards[at].slot.card(cards[at].later, answers[at].name) })

      now = was.updated(later).deck
      expect is_to_study(later[first], was, now) and is_to_study(later[second], was, now)
    }
  }
}

// No answer is used twice, so no card's wording can turn up in another slot.
test "a tidied question keeps its id, and is marked just if its answer has changed" (
  drawn: Tidieds,
) {
  cards = one_in_each_slot(drawn)
  earlier = List.filled_by(cards.size, at => cards[at].slot.card(cards[at].earlier, "{at}"))
  later = List.filled_by(cards.size, at => {
    answer = if cards[at].answer is :unknown { "unknown {9 - at}" } else { "{at}" }
    cards[at].slot.card(cards[at].later, answer)
  })

  now = deck_after([earlier, later.reversed()])
  expect now.entries.map(entry => (entry.card, entry.relearn))
    == List.filled_by(cards.size, at => (later[at], cards[at].answer is :unknown))
}

// One question is asked under several of these, as headings or as list items.
type Title = caffeine | methods | sample
type Titles = List<Title> where 1 <= it.size <= 3
type Asked { titles: Titles, learned: Answer, corrected: Answer }
type Askeds = List<Asked> where it.size <= 5

// The headings above them all.
table Top | headings: Str {
  absent  | ""
  drugs   | "# Drugs"
  renamed | "# Stimulants"
  oral    | "# Drugs\n## Oral"
  inhaled | "# Drugs\n## Inhaled"
}

fn Asked.card(self, top: Top, are_items: Bool, answer: Answer) -> Card {
  var note = copy top.headings
  for at, title in @titles {
    marker = if are_items { "{" ".repeat(at)}-" } else { "#".repeat(at + 3) }
    note.add("\n{marker} {title.name}")
  }

  cards_in("a", "{note}\n    - Half-life? :: {answer.name}")[0]
}

// It's a limit that a card can't be told from one that has all of its titles, and more above them.
fn Asked.stands_out(self, all: [Asked]) -> Bool {
  all.count(other => other.titles.last_items(@titles.size) == @titles) == 1
}

test "just the answers that have changed are to be studied, whatever happens to headings above all" (
  drawn: Askeds,
  earlier: Top,
  later: Top,
  are_items: Bool,
) {
  asked = Map.of(drawn, each => (copy each.titles, copy each)).values()
  was = Deck().updated(asked.map(each => each.card(earlier, are_items, each.learned))).deck
  cards = asked.map(each => each.card(later, are_items, each.corrected))
  now = was.updated(cards).deck
  for at, each in asked {
    if each.corrected != each.learned {
      if each.stands_out(asked) { expect is_to_study(cards[at], was, now) }
    } else if asked.count(other => [other.learned, other.corrected].has(each.learned)) == 1 {
      // Copies that move may trade ids, so this is only sure of a card that has none.
      expect not is_to_study(cards[at], was, now)
    }
  }

  // With the same answers, the new headings alone mark nothing.
  retitled = was.updated(asked.map(each => each.card(later, are_items, each.learned))).deck
  expect retitled.count_to_relearn() == 0 and retitled.entries.size == asked.size
}
