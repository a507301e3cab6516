// Recognizes a card that has been reworded, by how much of its text is the same and where it is.
import unicode
import ./cards { Card, Place }
import ./matching { Pair }
import ./spelling { loose }

// The further apart two cards are, the more alike they have to be. A side's likeness is a
// percentage, so the two sides' total is out of 200. The bonus favors the nearer of two candidates.
table Distance | min_total: Int | min_question: Int | bonus: Int {
  same_place   | 100            | 30                | 30
  nearby       | 120            | 45                | 15
  far          | 140            | 60                | 0
}

// A card that has moved has to be more alike, in total and in its question, and more so if it's
// far.
claim Distance.same_place.min_total < Distance.nearby.min_total < Distance.far.min_total
claim Distance.same_place.min_question < Distance.nearby.min_question < Distance.far.min_question

// Unrelated cards share short answers, such as "yes" or a year, but seldom one of this many
// letters.
const telling_answer_size = 20

// So that a mass edit doesn't take quadratic time, each card looks at only so many entries of the
// index, and is compared in full with only the best of those.
const max_votes = 2000
const max_candidates = 50

type Profile {
  question: List<Int>,  // as trigrams
  answer: List<Int>,
  has_telling_answer: Bool,
  place: Place,
  clues: Set<Clue>,
}

// Something that a card may share with its earlier self. Every card has `anything`, so that all are
// compared when there are few. Only `answer` tells apart the hidden phrases of one paragraph.
type Clue = word(Text) | answer(Text) | place(Place) | anything

type Scored { pair: Pair, score: Int }

pub spec fn are_alike(earlier: Card, later: Card) -> Bool {
  score(profile_of(earlier), profile_of(later)) is not none
}

spec fn is_alike_pair(pair: Pair, earlier: [Card?], later: [Card?]) -> Bool {
  earlier.get(pair.earlier) is some(some(was))
    and later.get(pair.later) is some(some(now))
    and are_alike(was, now)
}

// Returns the pairs that may be one card, the likeliest first. A card may be in several.
pub fn likely_pairs(earlier: [Card?], later: [Card?]) -> List<Pair> {
  claim every pair in result { is_alike_pair(pair, earlier, later) }

  if earlier.all(card => card is none) or later.all(card => card is none) { return [] }
  profiles = earlier.map(card => card.map(profile_of))
  index = index_by_clue(profiles)
  var scored = List<Scored>()
  for at, item in later {
    invariant every each in scored { is_alike_pair(each.pair, earlier, later) }

    profile = profile_of(item else continue)
    for candidate in candidates(index, profile.clues) {
      invariant every each in scored { is_alike_pair(each.pair, earlier, later) }

      other = profiles[candidate] else panic("only cards with a profile are in the index")
      if score(other, profile) is some(points) {
        scored.push(Scored { pair: Pair { earlier: candidate, later: at }, score: points })
      }
    }
  }

  scored.sort_by_int(each => -each.score)
  scored.map(each => each.pair)
}

// Returns none if the two are too different to be one card.
fn score(earlier: Profile, later: Profile) -> Int? {
  apart = distance(earlier.place, later.place)
  question = likeness(earlier.question, later.question)
  answer = likeness(earlier.answer, later.answer)
  answer_is_enough = earlier.has_telling_answer and later.has_telling_answer
  if question + answer < apart.min_total { return none }
  if question < apart.min_question and not answer_is_enough { return none }
  question + answer + apart.bonus
}

// The same headings in another file suggest that the note was renamed.
//
// This is the coarsest ranking of places, since each of its grades needs its own limits on
// likeness, and the wording does most of the work of choosing.
fn distance(a: Place, b: Place) -> Distance {
  if a == b { return :same_place }
  if a.file == b.file or (a.parents == b.parents and not a.parents.is_empty()) {
    :nearby
  } else {
    :far
  }
}

fn profile_of(card: Card) -> Profile {
  question = plain_words(card.question)
  answer = plain_words(card.answer)
  var clues = Set.of((question + answer).map(word => Clue.word(word)))
  clues.extend([Clue.answer(answer.join(" ")), Clue.place(card.place), Clue.anything])
  Profile {
    question: trigrams(question),
    answer: trigrams(answer),
    // A defined term is short, but it's what the card is about.
    has_telling_answer: card.kind is :reverse_definition
      or card.answer.char_count() >= telling_answer_size,
    place: card.place,
    clues,
  }
}

// Leaves out case, accents and punctuation, unless symbols are all that there is.
fn plain_words(text: Str) -> List<Text> {
  spelled = loose(text)
  words = unicode
    .split_where(spelled, char => char == ' ' or unicode.is_punctuation_or_symbol(char))
    .filter(word => not word.is_empty())
  if words.is_empty() { [text] } else { words.map(word => copy word) }
}

// Returns each run of three characters as a number, sorted and without repeats. Unlike whole words,
// these survive a typo, and work for languages that have no spaces.
fn trigrams(words: [Text]) -> List<Int> {
  chars = " {words.join(" ")} ".char_list()
  var runs = List<Int>()
  for at in 2..chars.size {
    runs.push((Int(chars[at - 2]) << 42) | (Int(chars[at - 1]) << 21) | Int(chars[at]))
  }

  runs.sort()
  runs.dedup()
  runs
}

// Dice's coefficient of two sorted sets that aren't both empty, as a percentage.
fn likeness(a: [Int], b: [Int]) -> Int {
  var in_a = 0, in_b = 0, shared = 0
  while in_a < a.size and in_b < b.size {
    left = a[in_a]
    right = b[in_b]
    if left == right { shared += 1 }
    if left <= right { in_a += 1 }
    if right <= left { in_b += 1 }
  }

  200 * shared / (a.size + b.size)
}

fn index_by_clue(profiles: [Profile?]) -> Map<Clue, List<Size>> {
  var index = Map<Clue, List<Size>>()
  for at, item in profiles {
    profile = item else continue
    for clue in profile.clues { index.get_or_insert(clue, []).push(at) }
  }

  index
}

// Returns the cards that share the most clues, in the deck's order. A rare clue counts for more.
fn candidates(index: Map<Clue, List<Size>>, clues: Set<Clue>) -> List<Size> {
  var groups = List<[Size]>(), votes = Map<Size, Int>(), budget = max_votes
  for clue in clues {
    if index.get(clue) is some(group) { groups.push(group) }
  }

  groups.sort_by(group => group.size)
  for group in groups {
    if group.size > budget and votes.size >= max_candidates { break }
    weight = max_votes / group.size
    voters = group.first_items(budget)
    for at in voters { votes.get_or_insert(at, 0) += weight }
    budget -= voters.size
  }

  var ranked = votes.entry_list()
  ranked.sort_by_int(entry => -entry.value)
  ranked.first_items(max_candidates).map(entry => entry.key).sorted()
}
