import ./samples { draw }

test "the table has the active cards, with their safe context and their marks" {
  deck = Deck()
    .updated(draw("a.md|gone :: 1\n# On ATP\nFuel? :: ADP\nSay \"hi\", twice :: hi hi"))
    .updated(draw("a.md|# On ATP\nFuel? :: ATP\nSay \"hi\", twice :: hi hi"))
  expect to_csv(deck).lines() == [
    "id,context,question,answer,relearn,source",
    "2,On [...],Fuel?,ATP,relearn,a.md:2",
    `3,On ATP,"Say ""hi"", twice",hi hi,,a.md:3`,
  ]
}
