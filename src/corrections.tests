import ./samples { deck_after, draw, listing }

test "a split retires the id with its earlier card, and gives the card a new id with no mark" {
  var deck = deck_after(["a|p :: 1", "b|p :: 2"])
  expect deck.split(1) == 2
  expect listing(deck) == ["1 a p=1 retired", "2 b p=2"]
}

test "it undoes only the latest rewording, and brings back the mark that went with it" {
  var deck = deck_after(["a|p :: 1", "a|p :: 2", "a|p :: 3"])
  deck.mark_relearned([1])
  expect deck.split(1) == 2
  expect listing(deck) == ["1 a p=2 retired relearn", "2 a p=3"]
}

test "a new question is a rewording too" {
  var deck = deck_after(["a|What makes ATP? :: 1", "a|What makes most ATP? :: 1"])
  expect deck.split(1) == 2
  expect listing(deck) == ["1 a What makes ATP?=1 retired", "2 a What makes most ATP?=1"]
}

test "a rewording can be undone after the card has moved, and been retired and restored" {
  var deck = deck_after(["a|p :: 1", "a|p :: 2", "a|p :: 2", "b|p :: 2", "", "c|p :: 2"])
  expect deck.split(1) == 2
  expect listing(deck) == ["1 a p=1 retired", "2 c p=2"]
}

test "a move, a new kind or a restoring is nothing to undo" {
  var deck = deck_after(["a|p :: 1", each("a|p :: 1", "b|p :: 1", "a|p ::: 1", ""), "a|p :: 1"])
  expect deck.split(1) fails CantCorrect { id: 1, obstacle: :nothing_to_undo }
}

test "a split id can be restored, but its step is used up" {
  var deck = deck_after(["a|p :: 1", "a|p :: 2", "a|p :: 3"])
  expect deck.split(1) == 2
  expect deck.split(1) fails CantCorrect { id: 1, obstacle: :retired }
  deck = deck.updated(draw("a|p :: 3\np :: 2"))
  expect listing(deck) == ["1 a p=2 relearn", "2 a p=3"]
  id = each(1, 2)
  expect deck.split(id) fails CantCorrect { obstacle: :nothing_to_undo, .. }
}

test "an id that's unknown or retired can't be split" {
  var deck = deck_after(["a|p :: 1", "a|p :: 2", ""])
  expect deck.split(1) fails CantCorrect { id: 1, obstacle: :retired }
  expect deck.split(each(Int.min_value(), 0, 2, Int.max_value())) fails NoSuchCard { .. }
}
