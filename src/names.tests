import ./deck { Deck }
import ./report
import ./samples { Lines, cards_in, listing, note_of }
import ./writer { FrontMatter }

test "a file's name loses its folders, its last extension and its underscores" {
  (file, name) = each(
    ("smith2019.md", "smith2019"),
    ("papers/Lee_et_al.2021.md", "Lee et al.2021"),
    ("v1.2/to_read/log.md.TXT", "log.md"),
    ("_lab__log \n 2_.markdown", "lab log 2"),
    ("Schro\u{308}dinger.md", "Schrödinger"),
    ("++.md", "++"),
    ("_.md", ""),
  )
  expect name_of(file, []) == name
}

test "a title loses the space around it, and then one pair of matching quotes" {
  (rest, name) = each(
    (" Cell_biology/2.md", "Cell_biology/2.md"),
    ("Sleep", "Sleep"),
    (` "Sleep,  dreams: a review"`, "Sleep, dreams: a review"),
    ("\t\u{a0}' Sleep\u{a0} well '\u{a0}", "Sleep well"),
    (` "'Sleep'"`, "'Sleep'"),
    (` ""Sleep""`, `"Sleep"`),
    (` "Sleep'`, `"Sleep'`),
    (` "Sleep" # to do`, `"Sleep" # to do`),
    (" 'It''s'", "It''s"),
    (" 睡眠", "睡眠"),
    (" ١٩", "١٩"),
    (" 1984", "1984"),
  )
  expect name_of("x17.md", ["title:{rest}"]) == name
}

test "a title with no letter or digit doesn't count, and no later one stands in for it" {
  rest = each("", " >-", " |", ` ""`, ` "`, " ' '", " …")
  expect name_of("x17.md", ["title:{rest}", "  Sleep", "title: Naps"]) == "x17"
}

test "only the first line that begins with the key is read" {
  others: List<Text> = [
    "  title: a", "\ttitle: b", "subtitle: c", "Title: d", "title : e", "titles: f",
  ]
  expect name_of("x17.md", others) == "x17"
  expect name_of("x17.md", others + ["title: Sleep", "title: Naps"]) == "Sleep"
}

// If it has no lines, only the note's front matter changes.
type Revision { front_matter: FrontMatter, lines: Lines? }

// Updates the deck, and returns the report's totals.
fn update(edit deck: Deck, notes: [Text]) -> Text {
  updated = deck.updated(cards_in("a.md", notes[0]) + cards_in("b.md", notes[1]))
  before = replace(edit deck, updated.deck)
  report.describe(before, updated).last() else panic("a report ends with its totals")
}

test "any history of the notes goes the same with changing titles as with none" (
  history: List<[Revision; 2]>,
) {
  var plain = Deck(), titled = Deck()
  var bodies: List<Text> = ["", ""]
  for revisions in history {
    var notes = List<Text>()
    for at, revision in revisions {
      if revision.lines is some(lines) { bodies[at] = note_of(lines) }
      notes.push("{revision.front_matter.text}\n{bodies[at]}")
    }

    expect update(edit titled, notes) == update(edit plain, bodies)
    expect listing(titled) == listing(plain)
    for at, entry in titled.entries {
      place = entry.card.place
      expect place == plain.entries[at].card.place
      if place.parents.has("H") { expect entry.card.context == place.parents.join(" > ") }
    }
  }
}
