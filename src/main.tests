// These tests run update, relearned and export through the real main. There are more in commands/.
import server/scenarios { CommandResult, read_file, run_command, write_file }
import ./cards { Card }
import ./commands/machine { cells, failure, first_version_deck, update_command }
import ./commands/machine { with_edited_notes, with_notes }
import ./samples { cards_in }
import ./writer { Piece, Style }

test "the first run makes a deck from the notes, and the second changes nothing" with scenarios {
  with_notes(() => {
    stdout = """
      new #1 cells.md:3: What makes ATP?
      new #2 cells.md:5: osmosis
      new #3 cells.md:5: diffusion of water
      3 cards: 3 new, 0 restored, 0 moved, 0 reworded, 0 retired; 0 to relearn

      """
    expect run_command(update_command) == CommandResult { stdout }
    saved = read_file("deck.json")
    expect run_command(update_command).stdout
      == "3 cards: 0 new, 0 restored, 0 moved, 0 reworded, 0 retired; 0 to relearn\n"
    expect read_file("deck.json") == saved
    expect read_file("notes/cells.md") == cells
  })
}

type Pieces = List<Piece> where it.size <= 6

test "the saved deck has the cards of every note, and the notes are left as they were" (
  contents: [Pieces; 3],
  style: Style,
) with scenarios {
  var files = List<(Text, List<u8>)>(), marked = List<Card>(), warned = ""
  for at, name in ["a.md", "b/c/d é.markdown", "e.TXT"] {
    written = writer.write(name, ["a", "d é", "e"][at], contents[at], style)
    marked.extend(written.cards)
    for warning in written.warnings {
      warned.add("notecards: {name}:{warning.line else 0}: {warning.message}\n")
    }

    for path in [name, ".git/{name}", "b/.{at}.md", "{name}~"] {
      files.push(("notes/{path}", copy written.text.bytes))
    }
  }

  scenarios.run(main, autostart: false, files: files.map(x => (x.0[..], x.1[..])), () => {
    for _ in 0..2 {
      result = run_command("update notes --deck notes/deck.json")
      expect result.exit_code == 0 and result.stderr == warned
      saved = deck.decode(read_file("notes/deck.json") else "")
      expect saved.entries.map(entry => entry.card) == marked
      expect saved.entries.all(entry => not entry.retired and not entry.relearn)
    }

    for (path, bytes) in files { expect scenarios.read_file_bytes(path) == bytes }
  })
}

test "a dry run prints what a real one does, and saves nothing" with scenarios {
  with_edited_notes(() => {
    saved = read_file("deck.json")
    dry = run_command("{update_command} --dry-run")
    expect dry.stdout.ends_with("0 new, 0 restored, 2 moved, 1 reworded, 0 retired; 1 to relearn\n")
    expect read_file("deck.json") == saved
    expect run_command(update_command) == dry
    expect run_command("update notes --deck other.json --dry-run").exit_code == 0
    expect read_file("other.json") is none
  })
}

test "a swap is marked by the first update of a deck that an earlier version saved" with scenarios {
  saved = first_version_deck(cards_in("eeg.md", `Alpha is {{4-8 Hz}} and theta is {{8-12 Hz}}.`))
  with_notes(() => {
    write_file("deck.json", saved)
    write_file("notes/eeg.md", `Alpha is {{8-12 Hz}} and theta is {{4-8 Hz}}.`)
    expect run_command(update_command).stdout.ends_with("2 reworded, 0 retired; 2 to relearn\n")
  })
}

test "notes that can't be read retire nothing" with scenarios {
  with_edited_notes(() => {
    saved = read_file("deck.json")
    expect run_command("update ntoes --deck deck.json") == failure("ntoes: no such file or folder")
    write_file("notes/cells.md", [u8(0xff)])
    expect run_command(update_command) == failure("notes/cells.md: it isn't UTF-8 text")
    expect read_file("deck.json") == saved
  })
}

test "a file that isn't a deck is never overwritten" with scenarios {
  with_notes(() => {
    result = run_command("update notes --deck notes/fit.hs")
    expect result.exit_code == 1 and result.stderr.contains("the deck can't be read")
    expect read_file("notes/fit.hs") == "fit :: Model"
    expect run_command("update notes --deck notes/deck.md")
      == failure("the deck would be read as a note, so give it a name such as deck.json")
  })
}

test "a mark is cleared only for the cards that she names, and stays cleared" with scenarios {
  with_edited_notes(() => {
    expect run_command(update_command).exit_code == 0
    expect run_command("relearned 1 {each(0, 4)} --deck deck.json").exit_code == 1
    expect run_command("relearned 4 --deck deck.json")
      == failure("the deck has no card #4, so nothing was changed")
    expect run_command("relearned 1 --deck none.json")
      == failure("none.json: no such file or folder")
    expect run_command("relearned --deck deck.json").exit_code == 2
    expect run_command("relearned 2 3 --deck deck.json").stdout == "1 card left to relearn\n"
    expect run_command("relearned 1 --deck deck.json").stdout == "0 cards left to relearn\n"
    expect run_command(update_command).stdout.ends_with("; 0 to relearn\n")
  })
}

test "clearing marks changes nothing else in the saved deck" with scenarios {
  with_edited_notes(() => {
    write_file("notes/lab/log.TXT", "osmosis ::: diffusion of a solvent\n")
    expect run_command(update_command).stdout.ends_with("; 2 to relearn\n")
    saved = read_file("deck.json") else panic("the update saved a deck")
    expect run_command("relearned 1 2 4 --deck deck.json").exit_code == 1
    expect read_file("deck.json") == saved
    expect run_command("relearned 1 3 1 --deck deck.json").stdout == "1 card left to relearn\n"
    expect read_file("deck.json") == saved.replace_first(`"relearn": true`, `"relearn": false`)
  })
}

test "export prints the saved deck" with scenarios {
  with_edited_notes(() => {
    stdout = """
      id,context,question,answer,relearn,source
      1,Cells,What makes ATP?,Mitochondria,,cells.md:3
      2,Cells,osmosis,diffusion of water,,cells.md:5
      3,Cells,diffusion of water,osmosis,,cells.md:5

      """
    expect run_command("export --deck deck.json") == CommandResult { stdout }
    expect run_command("export --deck none.json") == failure("none.json: no such file or folder")
  })
}
