type Letter = a | b | c

test "an item keeps its first partner" {
  var matching = Matching(2, 2)
  for (earlier, later) in [(0, 1), (0, 0), (1, 1)] { matching.offer(Pair { earlier, later }) }
  expect matching.successors == [1, none]
  expect matching.predecessors == [none, 0]
}

test "unique pairs agree with counting" (earlier: List<Letter?>, later: List<Letter?>) {
  var expected = List<Pair>()
  for at, key in later {
    if key is none or later.count(other => other == key) > 1 { continue }
    if earlier.count(other => other == key) == 1 and earlier.find(key) is some(partner) {
      expected.push(Pair { earlier: partner, later: at })
    }
  }

  expect unique_pairs(earlier, later) == expected
}

test "repeated keys are paired in order" {
  expect ordered_pairs<Letter>([:a, none, :a, :b], [:c, :a, none, :a, :a])
    == [Pair { earlier: 0, later: 1 }, Pair { earlier: 2, later: 3 }]
}
