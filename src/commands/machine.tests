// Helpers for the tests that run the real main on a simulated machine.
import server/scenarios { CommandResult, run_command, write_file }
import ../cards { Card }
import ../main

pub const cells = "# Cells\n\nWhat makes ATP? :: Mitochondria\n\nosmosis ::: diffusion of water\n"
pub const update_command = "update notes --deck deck.json"

pub fn with_no_files(scene: fn()) { scenarios.run(main.main, autostart: false, scene: scene) }

pub fn with_notes(scene: fn()) {
  files = [
    ("notes/cells.md", cells),
    ("notes/lab/log.TXT", ""),
    ("notes/.trash/old.md", "Deleted? :: yes"),
    ("notes/fit.hs", "fit :: Model"),
  ]
  scenarios.run(main.main, autostart: false, files: files.map(x => (x.0, x.1.bytes)), scene)
}

// Starts with a deck, and with notes in which a card has since moved and an answer has changed.
pub fn with_edited_notes(scene: fn()) {
  with_notes(() => {
    expect run_command(update_command).exit_code == 0
    write_file("notes/cells.md", "# Cells\n\nWhat makes ATP? :: ATP synthase\n")
    write_file("notes/lab/log.TXT", "osmosis ::: diffusion of water\n")
    scene()
  })
}

// Starts with a deck in which #1 and #2 have been reworded, #3 has been retired and #4 is new.
pub fn with_guesses(scene: fn()) {
  with_notes(() => {
    write_file("notes/cells.md", "p :: 1\nq :: 2\nr :: 3\n")
    expect run_command(update_command).exit_code == 0
    write_file("notes/cells.md", "s\u{1b} :: 4\np :: 5\nq :: 6\n")
    expect run_command(update_command).stdout.ends_with("2 reworded, 1 retired; 2 to relearn\n")
    scene()
  })
}

pub fn failure(message: Str) -> CommandResult {
  CommandResult { exit_code: 1, stderr: "notecards: {message}\n" }
}

pub fn output_of(command: Str) -> Text {
  result = run_command("{command} --deck deck.json")
  expect result.exit_code == 0 and result.stderr == ""
  result.stdout
}

// Writes a deck by hand as the first version saved it, with no corrections and with no note's name
// in a context. The ids count up from 1. No text in the cards may need escaping.
pub fn first_version_deck(cards: [Card], retired: [Int] = [], marked: [Int] = []) -> Text {
  var entries = List<Text>()
  for at, card in cards {
    id = at + 1
    parents = card.place.parents.map(title => "\"{title}\"").join(", ")
    entries.push("""
      \{"id": {id}, "retired": {retired.has(id)}, "relearn": {marked.has(id)}, "card": \{
        "kind": "{card.kind.name}", "context": "{card.place.parents.join(" > ")}",
        "question": "{card.question}", "answer": "{card.answer}",
        "place": \{"file": "{card.place.file}", "parents": [{parents}]}, "line": {card.line}}}
      """)
  }

  "\{\"cards\": [{entries.join(",\n")}]}"
}
