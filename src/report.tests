import ./samples { draw }

// Runs an update for each version of the notes, and describes the last.
fn last_report(versions: [Str]) -> List<Text> {
  var before = Deck(), after = Deck()
  for notes in versions {
    before = copy after
    after = before.updated(draw(notes))
  }

  describe(before, after)
}

test "each kind of change is listed and counted" {
  expect last_report([
    "a|back :: 0",
    "a|same :: 1\ngoes :: 2\nfixed :: 3\ngone :: 4\nboth :: 5",
    "a|fresh :: 6\nsame :: 1\nfixed :: 7\nback :: 0|b|# H\ngoes :: 2\nboth :: 8",
  ])
    == [
      "restored #1 a:4: back",
      "moved #3 b:2: goes",
      "  from: a",
      "  to: b > H",
      "reworded #4 a:3: fixed",
      "  old answer: 3",
      "  relearn: 7",
      "retired #5 a:4: gone",
      "moved, reworded #6 b:3: both",
      "  from: a",
      "  to: b > H",
      "  old answer: 5",
      "  relearn: 8",
      "new #7 a:1: fresh",
      "6 cards: 1 new, 1 restored, 2 moved, 2 reworded, 1 retired; 2 to relearn",
    ]
}

test "a change is reported once" {
  expect last_report(["a|p :: 1\nq :: 2", "a|p :: 3", "a|\n\np :: 3"])
    == ["1 card: 0 new, 0 restored, 0 moved, 0 reworded, 0 retired; 1 to relearn"]
}

test "it says why a card with the same answer is to be relearned" {
  expect last_report(["a|p :: yes|b|p :: no", "b|p :: yes"])
    .has("  relearn: yes (the same question had another answer here)")
}
