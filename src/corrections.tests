import ./samples { deck_after, draw, listing }

test "a split retires the id with its earlier card, and gives the card a new id with no mark" {
  var deck = deck_after(["a|p :: 1", "b|p :: 2"])
  expect deck.split(1) == 2
  expect listing(deck) == ["1 a p=1 retired", "2 b p=2"]
}

test "it undoes only the latest rewording, and brings back the mark that went with it" {
  var deck = deck_after(["a|p :: 1", "a|p :: 2", "a|p :: 3"])
  deck.mark_relearned([1])
  expect deck.split(1) == 2
  expect listing(deck) == ["1 a p=2 retired relearn", "2 a p=3"]
}

test "a new question is a rewording too" {
  var deck = deck_after(["a|What makes ATP? :: 1", "a|What makes most ATP? :: 1"])
  expect deck.split(1) == 2
  expect listing(deck) == ["1 a What makes ATP?=1 retired", "2 a What makes most ATP?=1"]
}

test "a rewording can be undone after the card has moved, and been retired and restored" {
  var deck = deck_after(["a|p :: 1", "a|p :: 2", "a|p :: 2", "b|p :: 2", "", "c|p :: 2"])
  expect deck.split(1) == 2
  expect listing(deck) == ["1 a p=1 retired", "2 c p=2"]
}

test "a move, a new kind or a restoring is nothing to undo" {
  var deck = deck_after(["a|p :: 1", each("a|p :: 1", "b|p :: 1", "a|p ::: 1", ""), "a|p :: 1"])
  expect deck.split(1) fails CantCorrect { id: 1, obstacle: :nothing_to_undo }
}

test "a split id can be restored, but its step is used up" {
  var deck = deck_after(["a|p :: 1", "a|p :: 2", "a|p :: 3"])
  expect deck.split(1) == 2
  expect deck.split(1) fails CantCorrect { id: 1, obstacle: :retired }
  deck = deck.updated(draw("a|p :: 3\np :: 2"))
  expect listing(deck) == ["1 a p=2 relearn", "2 a p=3"]
  id = each(1, 2)
  expect deck.split(id) fails CantCorrect { obstacle: :nothing_to_undo, .. }
}

test "an id that's unknown or retired can't be split" {
  var deck = deck_after(["a|p :: 1", "a|p :: 2", ""])
  expect deck.split(1) fails CantCorrect { id: 1, obstacle: :retired }
  expect deck.split(each(Int.min_value(), 0, 2, Int.max_value())) fails NoSuchCard { .. }
}

test "a join puts the new id's whole card under the old id, whatever its kind" {
  later = "b|# H\nSee \{\{1}} here"
  var deck = deck_after(["a|p :: 1", later])
  deck.join(1, 2)
  expect listing(deck) == ["1 b See [...] here=1", "2 b See [...] here=1 retired into 1"]
  expect deck.active_cards() == draw(later)
}

test "it's marked just if either card was, or their answers differ" {
  old_was = each(0, 1)
  new_was = each(0, 1)
  answer = each(1, 2)
  var deck =
    deck_after(["a|p :: {old_was}", "a|p :: 1", "b|q :: {answer * new_was}", "b|q :: {answer}"])
  deck.join(1, 2)
  expect deck.entries[0].relearn == (old_was == 0 or new_was == 0 or answer == 2)
}

test "an id that was given up isn't restored, even for its exact wording and place" {
  var deck = deck_after(["a|p :: 1", "b|q :: 2"])
  deck.join(1, 2)
  file = each("b", "c")
  expect listing(deck.updated(draw("b|q :: 2|{file}|q :: 2")))
    == ["1 b q=2 relearn", "2 b q=2 retired into 1", "3 {file} q=2"]
}

test "nor can it be joined or split" {
  var deck = deck_after(["a|p :: 1\nr :: 3", "b|q :: 2\ns :: 4", "b|q :: 5\ns :: 4"])
  deck.join(1, 3)
  expect deck.join(3, 4) fails CantCorrect { id: 3, obstacle: :given_up }
  expect deck.join(2, 3) fails CantCorrect { id: 3, obstacle: :given_up }
  expect deck.split(3) fails CantCorrect { id: 3, obstacle: :given_up }
}

test "a join needs a retired id and then an active one" {
  var deck = deck_after(["a|p :: 1\nr :: 3", "b|q :: 2"])
  expect deck.join(3, each(1, 3, 4)) fails CantCorrect { id: 3, obstacle: :active }
  expect deck.join(1, 1) fails CantCorrect { id: 1, obstacle: :retired }
  expect deck.join(1, 2) fails CantCorrect { id: 2, obstacle: :retired }
  expect deck.join(1, 4) fails NoSuchCard { id: 4 }
  expect deck.join(0, 4) fails NoSuchCard { id: 0 }
}

test "a split undoes a join, but not the rewording before it, and gives back no id" {
  var deck = deck_after(["a|p :: 0", "a|p :: 1", "b|q :: 2"])
  deck.join(1, 2)
  expect deck.split(1) == 3
  expect listing(deck) == ["1 a p=1 retired relearn", "2 b q=2 retired into 1", "3 b q=2"]
  deck.join(1, 3)
  expect listing(deck) == ["1 b q=2 relearn", "2 b q=2 retired into 1", "3 b q=2 retired into 1"]
}
