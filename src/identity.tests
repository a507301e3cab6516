import ./samples { cards_in }

// Returns the id that each card in the later notes gets, or 0 if it's new. The earlier cards are
// numbered from 1, with the retired ones last.
fn ids(earlier: [Card], later: [Card], retired: [Card] = []) -> List<Int> {
  var known = List<Entry>()
  for (notes, is_retired) in [(earlier, false), (retired, true)] {
    for card in notes {
      known.push(Entry { id: known.size + 1, retired: is_retired, relearn: false, card })
    }
  }

  identify(known, later).predecessors.map(at => if at is some(it) { known[it].id } else { 0 })
}

test "a card with unique wording is followed anywhere, even if another takes its place" {
  expect ids(
    cards_in("a", "p :: 1\nq :: 2"),
    cards_in("b", "# H\nq :: 2\nr :: 3") + cards_in("c", "- x\n  - p :: 1"),
  ) == [2, 0, 1]
  expect ids(cards_in("a", "p :: 1"), cards_in("a", "p :: 2") + cards_in("b", "p :: 1")) == [0, 1]
}

test "a definition keeps its identities when it's turned around, or made from a question" {
  expect ids(cards_in("a", "x ::: y"), cards_in("a", "y ::: x")) == [2, 1]
  expect ids(cards_in("a", "x :: y"), cards_in("a", "x ::: y")) == [1, 0]
}

test "when a card is copied, the one that stayed keeps the identity" {
  expect ids(cards_in("b", "p :: 1"), cards_in("a", "p :: 1") + cards_in("b", "p :: 1")) == [0, 1]
  expect ids(cards_in("a", "p :: 1"), cards_in("a", "p :: 1\np :: 1")) == [1, 0]
  expect ids(cards_in("a", "p :: 1") + cards_in("b", "p :: 1"), cards_in("b", "p :: 1")) == [2]
}

test "copies that move are told apart by their headings, then by their notes, then by order" {
  expect ids(cards_in("a", "# X\np :: 1\n# Y\np :: 1"), cards_in("b", "# Y\np :: 1\n# X\np :: 1"))
    == [2, 1]
  expect ids(
    cards_in("b", "# X\np :: 1") + cards_in("c", "# Y\np :: 1"),
    cards_in("a", "# Z\np :: 1") + cards_in("b", "# W\np :: 1"),
  ) == [2, 1]
  expect ids(cards_in("a", "# X\np :: 1\np :: 1"), cards_in("b", "p :: 1\np :: 1")) == [1, 2]
}

test "a question that stays in its place keeps its identity with a new answer" {
  expect ids(
    cards_in("a", "p :: 1") + cards_in("b", "p :: 2"),
    cards_in("a", "p :: 3") + cards_in("b", "p :: 4"),
  ) == [1, 2]
  expect ids(
    cards_in("a", "p :: no") + cards_in("b", "p :: yes") + cards_in("c", "p :: yes"),
    cards_in("a", "p :: yes") + cards_in("c", "p :: yes"),
  ) == [1, 3]
  expect ids(
    cards_in("a", "p :: no"),
    cards_in("a", "p :: yes"),
    retired: cards_in("b", "p :: yes"),
  ) == [1]
}

test "a question that's only tidied in its place keeps its identity, after the exact matches" {
  expect ids(
    cards_in("a", "p :: no") + cards_in("b", "p :: yes"),
    cards_in("a", "P? :: yes") + cards_in("b", "P? :: no"),
  ) == [1, 2]
  expect ids(
    cards_in("a", "p :: no"),
    cards_in("a", "P? :: yes"),
    retired: cards_in("b", "P? :: yes"),
  ) == [1]
  expect ids(cards_in("a", "C :: 1\nC# :: 2"), cards_in("a", "C# :: 3\nC :: 4")) == [2, 1]
  expect ids(cards_in("a", "C :: 1\nC# :: 2"), cards_in("a", "C? :: 2\nC# :: 1")) == [1, 2]
  expect ids(cards_in("a", "p :: 1"), cards_in("a", "P? :: 1") + cards_in("b", "p :: 1")) == [0, 1]
}

test "questions that differ in an accent, a symbol or a gap are told apart as they're tidied" {
  (first, second) = each(("si", "sí"), ("C", "C++"), ("[...] x", "x [...]"))
  expect ids(
    cards_in("a", "{first} :: 1\n{second} :: 2"),
    cards_in("a", "{first}? :: 2\n{second}? :: 1"),
  ) == [1, 2]
}

test "a question isn't just tidied if it has moved too, or if it's nothing but punctuation" {
  expect ids(cards_in("a", "p :: 1"), cards_in("b", "P? :: 2")) == [0]
  expect ids(cards_in("a", "? :: 1"), cards_in("a", "! :: 2")) == [0]
}

test "a question that moves and gets a new answer is followed only if no other card asks it" {
  expect ids(cards_in("a", "p :: 1"), cards_in("b", "p :: 2")) == [1]
  expect ids(
    cards_in("a", "p :: 1") + cards_in("c", "p :: 3"),
    cards_in("b", "p :: 2") + cards_in("c", "p :: 3"),
  ) == [0, 2]
}

test "a retired card comes back by its exact wording, but never displaces an active one" {
  expect ids([], cards_in("b", "p :: 1\nq :: 3"), retired: cards_in("a", "p :: 1\nq :: 2"))
    == [1, 0]
  expect ids(cards_in("a", "p :: 1"), cards_in("b", "p :: 1"), retired: cards_in("b", "p :: 1"))
    == [1]
  expect ids(
    [],
    cards_in("b", "p :: 1"),
    retired: cards_in("a", "p :: 1") + cards_in("b", "p :: 1"),
  ) == [2]
}

test "a reworded card is recognized in its place" {
  (earlier, later) = each(
    ("What makes ATP? :: Mitochondria", "Which organelle makes ATP? :: Mitochondria"),
    ("What makes ATP? :: Mitochondria", "What makes most ATP? :: The mitochondria"),
    ("mitochondira :: makes ATP", "mitochondria :: makes ATP"),
    (
      "Why blue? :: Rayleigh scattering of light",
      "Sky color's cause :: Rayleigh scattering of light",
    ),
    (`Water boils at {{100 C}}`, `At sea level, water boils at {{100 C}}.`),
    ("细胞的能量来自哪里 :: 线粒体", "细胞的能量主要来自哪里 :: 线粒体"),
  )
  expect ids(cards_in("a", earlier), cards_in("a", "Unrelated? :: Quite\n\n{later}")) == [0, 1]
}

test "a different card in the same place is new, even with the same short answer" {
  expect ids(cards_in("a", "Was it randomized? :: yes"), cards_in("a", "Do bats lay eggs? :: yes"))
    == [0]
  expect ids(
    cards_in("a", "Capital of France? :: Paris"),
    cards_in("a", "Capital of Spain? :: Madrid"),
  ) == [0]
}

test "a card that has also moved has to be more alike" {
  earlier = cards_in("a", "What makes ATP? :: Mitochondria")
  expect ids(earlier, cards_in("b", "What makes most ATP? :: Mitochondria")) == [1]
  expect ids(earlier, cards_in("b", "Which organelle makes ATP? :: Mitochondria")) == [0]
}

test "another drug's dose doesn't take the id of a card under another heading" {
  earlier = cards_in("drugs.md", "# Trial 1\nDose of caffeine given? :: 200 mg")
  expect ids(earlier, cards_in("drugs.md", "# Trial 2\nDose of modafinil given? :: 100 mg")) == [0]
}

// Each edit falls short of just one limit at the next distance: the total's, or the question's.
test "the further a card has moved, the less of it may have changed" {
  (edited, reach) = each(
    ("Dose of modafinil given? :: 5 mg", 0),
    ("Which drug was given? :: 200 mg", 0),
    ("Dose of modafinil given? :: 100 mg", 1),
    ("How much caffeine? :: 200 mg", 1),
    ("Dose of caffeine taken? :: 250 mg", 2),
    ("Dose of modafinil given? :: 200 mg", 2),
    ("Dose of caffeine taken? :: 100 mg", 3),
  )
  (file, heading, distance) = each(("a", "X", 1), ("a", "Y", 2), ("b", "X", 2), ("b", "Y", 3))
  expect ids(
    cards_in("a", "# X\nDose of caffeine given? :: 200 mg"),
    cards_in(file, "# {heading}\n{edited}"),
  ) == [Int(distance <= reach)]
}

test "both directions of a definition survive a change to either side" {
  earlier = cards_in("a", "osmosis ::: diffusion of water through a membrane")
  expect ids(earlier, cards_in("a", "osmosis ::: solvent flowing toward more solute")) == [1, 2]
  expect ids(earlier, cards_in("a", "endosmose ::: diffusion of water through a membrane"))
    == [1, 2]
}

test "the hidden phrases of an edited sentence aren't mixed up" {
  expect ids(
    cards_in("a", `{{Actin}} binds {{myosin}} in muscle`),
    cards_in("a", `In muscle, {{myosin}} binds {{actin}}`),
  ) == [2, 1]
}

test "the closest wording wins, and then the nearest place" {
  earlier = cards_in("a", "Speed of light in air? :: fast\nSpeed of sound in air? :: fast")
  expect ids(
    earlier,
    cards_in("a", "The speed of sound in air? :: fast\nThe speed of light in air? :: fast"),
  ) == [2, 1]
  expect ids(
    cards_in("b", "Speed of light :: c"),
    cards_in("a", "The speed of light :: c") + cards_in("b", "The speed of light :: c"),
  ) == [0, 1]
}

test "a mass edit is followed when there are too many cards to compare them all" {
  var earlier = "", later = ""
  for number in 0..500 {
    earlier.add("What is the mass of sample {number}? :: about {number * 7} grams\n")
    later.add("What was the mass of sample {499 - number}? :: about {(499 - number) * 7} grams\n")
  }

  expect ids(cards_in("a", earlier), cards_in("b", later)) == List.filled_by(500, at => 500 - at)
}

test "an edit is followed in a paragraph with too many hidden phrases to compare them all" {
  paragraph = List.filled_by(250, at => "\{\{{at}}}").join(" ")
  expect ids(cards_in("a", paragraph), cards_in("a", "Count: {paragraph}"))
    == List.filled_by(250, at => at + 1)
}

test "a new word that many other cards had doesn't lead the search astray" {
  var earlier = ""
  for number in 0..250 { earlier.add("tiny {number} :: no\n") }
  for number in 0..300 {
    earlier.add("mass {number} :: one\nprotons {number} :: dalton\n")
  }

  earlier.add("protons' mass? :: one dalton")
  expect ids(cards_in("a", earlier), cards_in("b", "protons' tiny mass? :: one daltons")) == [851]
}
