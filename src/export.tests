import ./samples { cards_in, deck_after }

test "the table has the active cards, with their safe context and their marks" {
  deck = deck_after([
    cards_in("a.md", "gone :: 1\n# On ATP\nFuel? :: ADP\nSay \"hi\", twice :: hi hi"),
    cards_in("a.md", "# On ATP\nFuel? :: ATP\nSay \"hi\", twice :: hi hi"),
  ])
  expect to_csv(deck).lines() == [
    "id,context,question,answer,relearn,source",
    "2,On [...],Fuel?,ATP,relearn,a.md:2",
    `3,On ATP,"Say ""hi"", twice",hi hi,,a.md:3`,
  ]
}

test "any text reads back from the table, in its own cell" (found: List<Card>) {
  rows = csv.rows(to_csv(Deck().updated(found).deck), ',')
  expect rows.size == found.size + 1
  for at, card in found {
    source = "{card.place.file}:{card.line}"
    expect rows[at + 1] == ["{at + 1}", card.context, card.question, card.answer, "", source]
  }
}

test "the retired table says where each id was joined, even after a later join or split" {
  var deck = deck_after([cards_in("a", "p :: 1\nq :: 2"), cards_in("b", "r :: 3")])
  deck.join(2, 3)
  deck.join(1, 2)
  expect deck.split(1) == 4
  expect retired_to_csv(deck).lines()
    == ["id,question,answer,source,joined", "1,p,1,a:1,", "2,r,3,b:1,1", "3,r,3,b:1,2"]
}

test "any text reads back from the table of retired cards" (found: List<Card>) {
  deck = Deck().updated(found).deck
  expect retired_to_csv(deck) == "id,question,answer,source,joined\n"
  rows = csv.rows(retired_to_csv(deck.updated([]).deck), ',')
  expect rows.size == found.size + 1
  for at, card in found {
    source = "{card.place.file}:{card.line}"
    expect rows[at + 1] == ["{at + 1}", card.question, card.answer, source, ""]
  }
}
