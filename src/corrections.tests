import ./samples { Lines, cards_in, deck_after, listing, note_of }

test "a split retires the id with its earlier card, and gives the card a new id with no mark" {
  var deck = deck_after([cards_in("a", "p :: 1"), cards_in("b", "p :: 2")])
  expect deck.split(1) == 2
  expect listing(deck) == ["1 a p=1 retired", "2 b p=2"]
}

test "a split undoes only the latest rewording, and brings back the mark that went with it" {
  var deck = deck_after([cards_in("a", "p :: 1"), cards_in("a", "p :: 2"), cards_in("a", "p :: 3")])
  deck.mark_relearned([1])
  expect deck.split(1) == 2
  expect listing(deck) == ["1 a p=2 retired relearn", "2 a p=3"]
}

test "a split undoes a rewording of the question alone" {
  var deck =
    deck_after([cards_in("a", "What makes ATP? :: 1"), cards_in("a", "What makes most ATP? :: 1")])
  expect deck.split(1) == 2
  expect listing(deck) == ["1 a What makes ATP?=1 retired", "2 a What makes most ATP?=1"]
}

test "a rewording can be undone after the card has moved, and been retired and restored" {
  var deck = deck_after([
    cards_in("a", "p :: 1"),
    cards_in("a", "p :: 2"),
    cards_in("a", "p :: 2"),
    cards_in("b", "p :: 2"),
    [],
    cards_in("c", "p :: 2"),
  ])
  expect deck.split(1) == 2
  expect listing(deck) == ["1 a p=1 retired", "2 c p=2"]
}

test "a move, a new kind or a restoring is nothing to undo" {
  var deck = deck_after([
    cards_in("a", "p :: 1"),
    each(cards_in("a", "p :: 1"), cards_in("b", "p :: 1"), cards_in("a", "p ::: 1"), []),
    cards_in("a", "p :: 1"),
  ])
  expect deck.split(1) fails CantCorrect { id: 1, obstacle: :nothing_to_undo }
}

test "a split id can be restored, but its step is used up" {
  var deck = deck_after([cards_in("a", "p :: 1"), cards_in("a", "p :: 2"), cards_in("a", "p :: 3")])
  expect deck.split(1) == 2
  expect deck.split(1) fails CantCorrect { id: 1, obstacle: :retired }
  deck = deck.updated(cards_in("a", "p :: 3\np :: 2")).deck
  expect listing(deck) == ["1 a p=2 relearn", "2 a p=3"]
  id = each(1, 2)
  expect deck.split(id) fails CantCorrect { obstacle: :nothing_to_undo, .. }
}

test "an id that's unknown or retired can't be split" {
  var deck = deck_after([cards_in("a", "p :: 1"), cards_in("a", "p :: 2"), []])
  expect deck.split(1) fails CantCorrect { id: 1, obstacle: :retired }
  expect deck.split(each(Int.min_value(), 0, 2, Int.max_value())) fails NoSuchCard { .. }
}

test "a join puts the new id's whole card under the old id, whatever its kind" {
  later = cards_in("b", "# H\nSee \{\{1}} here")
  var deck = deck_after([cards_in("a", "p :: 1"), later])
  deck.join(1, 2)
  expect listing(deck) == ["1 b See [...] here=1", "2 b See [...] here=1 retired into 1"]
  expect deck.active_cards() == later
}

test "a joined card is marked just if either card was, or their answers differ" {
  old_was = each(0, 1)
  new_was = each(0, 1)
  answer = each(1, 2)
  var deck = deck_after([
    cards_in("a", "p :: {old_was}"),
    cards_in("a", "p :: 1"),
    cards_in("b", "q :: {answer * new_was}"),
    cards_in("b", "q :: {answer}"),
  ])
  deck.join(1, 2)
  expect deck.entries[0].relearn == (old_was == 0 or new_was == 0 or answer == 2)
}

test "an id that was given up isn't restored, even for its exact wording and place" {
  var deck = deck_after([cards_in("a", "p :: 1"), cards_in("b", "q :: 2")])
  deck.join(1, 2)
  file = each("b", "c")
  expect listing(deck.updated(cards_in("b", "q :: 2") + cards_in(file, "q :: 2")).deck)
    == ["1 b q=2 relearn", "2 b q=2 retired into 1", "3 {file} q=2"]
}

test "an id that was given up can't be joined or split" {
  var deck = deck_after([
    cards_in("a", "p :: 1\nr :: 3"),
    cards_in("b", "q :: 2\ns :: 4"),
    cards_in("b", "q :: 5\ns :: 4"),
  ])
  deck.join(1, 3)
  expect deck.join(3, 4) fails CantCorrect { id: 3, obstacle: :given_up }
  expect deck.join(2, 3) fails CantCorrect { id: 3, obstacle: :given_up }
  expect deck.split(3) fails CantCorrect { id: 3, obstacle: :given_up }
}

test "a join needs a retired id and then an active one" {
  var deck = deck_after([cards_in("a", "p :: 1\nr :: 3"), cards_in("b", "q :: 2")])
  expect deck.join(3, each(1, 3, 4)) fails CantCorrect { id: 3, obstacle: :active }
  expect deck.join(1, 1) fails CantCorrect { id: 1, obstacle: :retired }
  expect deck.join(1, 2) fails CantCorrect { id: 2, obstacle: :retired }
  expect deck.join(1, 4) fails NoSuchCard { id: 4 }
  expect deck.join(0, 4) fails NoSuchCard { id: 0 }
}

test "a split undoes a join, but not the rewording before it, and gives back no id" {
  var deck = deck_after([cards_in("a", "p :: 0"), cards_in("a", "p :: 1"), cards_in("b", "q :: 2")])
  deck.join(1, 2)
  expect deck.split(1) == 3
  expect listing(deck) == ["1 a p=1 retired relearn", "2 b q=2 retired into 1", "3 b q=2"]
  deck.join(1, 3)
  expect listing(deck) == ["1 b q=2 relearn", "2 b q=2 retired into 1", "3 b q=2 retired into 1"]
}

test "a correction to one of two copies in the same place lasts" {
  copies = cards_in("a", "q :: 2\nq :: 2")
  var joined = deck_after([cards_in("a", "p :: 1"), copies])
  joined.join(1, each(2, 3))
  expect joined.updated(copies).deck == joined

  var split = deck_after([cards_in("a", "q :: 1"), cards_in("a", "q :: 2"), copies])
  expect split.split(1) == 3
  expect split.updated(copies).deck == split
}

test "a correction to one of two copies on the same line lasts" {
  var deck = deck_after([cards_in("a", "p :: 1"), cards_in("a", "x ::: x")])
  deck.join(1, 3)
  expect deck.updated(cards_in("a", "x ::: x")).deck == deck
}

test "a correction to one of two copies lasts when something is written above them" {
  var deck = deck_after([cards_in("a", "p :: 1"), cards_in("a", "q :: 2\nq :: 2")])
  deck.join(1, 3)
  later = deck.updated(cards_in("a", "r :: 3\nq :: 2\nq :: 2")).deck
  active = later.entries.filter(entry => not entry.retired)
  expect active.map(entry => (entry.id, entry.card.line)) == [(1, 3), (2, 2), (4, 1)]
}

test "if one of two copies is deleted after a correction, the older id stays" {
  var deck = deck_after([cards_in("a", "p :: 2"), cards_in("a", "q :: 2\nq :: 2")])
  deck.join(1, 3)
  expect listing(deck.updated(cards_in("a", "q :: 2")).deck)
    == ["1 a q=2", "2 a q=2 retired", "3 a q=2 retired into 1"]
}

type Pick = Int where 0 <= it < 8

// A pick is an id that's likely to be usable. Each `_any` takes it for the id itself.
type Action =
  | update(Lines, Lines)
  | join(Pick, Pick)
  | join_any(Pick, Pick)
  | split(Pick)
  | split_any(Pick)
  | relearned(Pick)

// One id, as "Correcting a wrong guess" in README.md describes it.
type State = active | retired | given_up(Int)
type Held { state: State, card: Card, mark: Bool, step: (Card, Bool)? = none }
type Model { ids: Map<Int, Held> = Map() }

fn Model.pick(self, pick: Pick, fits: fn(Held) -> Bool) -> Int {
  ids = @ids.filter_map((id, held) => if fits(held) { id } else { none })
  if ids.is_empty() { pick } else { ids[pick % ids.size] }
}

// Which card an update gives to each id is tested elsewhere, so that's taken from the deck.
fn Model.follow_update(edit self, deck: Deck) {
  for entry in deck.entries {
    state: State = if entry.retired { :retired } else { :active }
    var now = Held { state, card: entry.card, mark: entry.relearn }
    if @ids.get(entry.id) is some(was) {
      if was.state is :given_up(_) { continue }
      is_same = (was.card.question, was.card.answer) == (now.card.question, now.card.answer)
      now.step = if is_same { was.step } else { (was.card, was.mark) }
    }

    @ids[entry.id] = now
  }
}

// This and `split` return the id that can't be used, if there is one.
fn Model.join(edit self, old_id: Int, new_id: Int) -> Int? {
  earlier = @ids.get(old_id) else return old_id
  if earlier.state is not :retired { return old_id }
  later = @ids.get(new_id) else return new_id
  if later.state is not :active { return new_id }
  mark = earlier.mark or later.mark or earlier.card.answer != later.card.answer
  @ids[old_id] = Held { state: :active, card: later.card, mark, step: (earlier.card, earlier.mark) }
  @ids[new_id] = Held { ..later, state: :given_up(old_id) }
  none
}

fn Model.split(edit self, id: Int) -> Int? {
  held = @ids.get(id) else return id
  if held.state is not :active { return id }
  (card, mark) = held.step else return id
  @ids[@ids.size + 1] = Held { state: :active, card: held.card, mark: false }
  @ids[id] = Held { state: :retired, card, mark }
  none
}

fn refused_id(correct: fn() fails CantCorrect | NoSuchCard) -> Int? {
  correct() catch e {
    return match e {
      CantCorrect(card) => card.id
      NoSuchCard(card) => card.id
    }
  }

  none
}

fn expect_same_join(edit deck: Deck, edit model: Model, old_id: Int, new_id: Int) {
  expect refused_id(() => deck.join(old_id, new_id)) == model.join(old_id, new_id)
}

fn expect_same_split(edit deck: Deck, edit model: Model, id: Int) {
  expect refused_id(() => { _ = deck.split(id) }) == model.split(id)
}

fn expect_same(deck: Deck, model: Model) {
  expect deck.entries.size == model.ids.size
  for entry in deck.entries {
    held = model.ids.get(entry.id) else panic("the model has each id")
    expect entry.card == held.card and entry.relearn == held.mark
    expect entry.retired == (held.state is not :active)
    expect entry.joined == if held.state is :given_up(into) { into } else { none }
  }
}

test "any history of updates and corrections agrees with a plain model of the ids" (
  history: List<Action>,
) {
  var deck = deck_after([cards_in("a", "p :: 1\nq :: 1")])
  var model = Model {}
  var found = cards_in("a", "p :: 2\np :: 2")
  model.follow_update(deck)
  deck = deck.updated(found).deck
  model.follow_update(deck)
  for action in history {
    match action {
      :update(a, b) => {
        found = cards_in("a", note_of(a)) + cards_in("b", note_of(b))
        deck = deck.updated(found).deck
        model.follow_update(deck)
      }
      :join(first, second) => {
        old_id = model.pick(first, held => held.state is :retired)
        new_id = model.pick(second, held => held.state is :active)
        expect_same_join(edit deck, edit model, old_id, new_id)
      }
      :join_any(old_id, new_id) => expect_same_join(edit deck, edit model, old_id, new_id)
      :split(pick) => {
        id = model.pick(pick, held => held.state is :active and held.step is not none)
        expect_same_split(edit deck, edit model, id)
      }
      :split_any(id) => expect_same_split(edit deck, edit model, id)
      :relearned(id) => if edit model.ids.get(id) is some(held) {
        held.mark = false
        deck.mark_relearned([id])
      }
    }

    expect_same(deck, model)

    // She studies just what's in her notes, and the next update leaves all as it is.
    studied = deck.active_cards()
    expect studied.size == found.size
    for card in found {
      expect studied.count(each => each == card) == found.count(each => each == card)
    }

    expect deck.updated(found).deck == deck
  }

  expect decode(deck.encode()) == deck
}
