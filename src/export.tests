import ./cards { Card }
import ./samples { draw }

test "the table has the active cards, with their safe context and their marks" {
  deck = Deck()
    .updated(draw("a.md|gone :: 1\n# On ATP\nFuel? :: ADP\nSay \"hi\", twice :: hi hi"))
    .updated(draw("a.md|# On ATP\nFuel? :: ATP\nSay \"hi\", twice :: hi hi"))
  expect to_csv(deck).lines() == [
    "id,context,question,answer,relearn,source",
    "2,On [...],Fuel?,ATP,relearn,a.md:2",
    `3,On ATP,"Say ""hi"", twice",hi hi,,a.md:3`,
  ]
}

test "any text reads back from the table, in its own cell" (found: List<Card>) {
  rows = csv.rows(to_csv(Deck().updated(found)), ',')
  expect rows.size == found.size + 1
  for at, card in found {
    source = "{card.place.file}:{card.line}"
    expect rows[at + 1] == ["{at + 1}", card.context, card.question, card.answer, "", source]
  }
}
