// These tests run update, relearned and export through the real main. There are more in commands/.
import server/scenarios { CommandResult, read_file, run_command, write_file }
import ./cards { Card }
import ./commands/machine { cells, failure, first_version_deck, output_of, update_command }
import ./commands/machine { with_edited_notes, with_no_files, with_notes }
import ./samples { cards_in }
import ./writer { Piece, Style }

test "the first run makes a deck from the notes, and the second changes nothing" with scenarios {
  with_notes(() => {
    stdout = """
      new #1 cells.md:3: What makes ATP?
      new #2 cells.md:5: osmosis
      new #3 cells.md:5: diffusion of water
      3 cards: 3 new, 0 restored, 0 moved, 0 reworded, 0 retired; 0 to relearn

      """
    expect run_command(update_command) == CommandResult { stdout }
    saved = read_file("deck.json")
    expect run_command(update_command).stdout
      == "3 cards: 0 new, 0 restored, 0 moved, 0 reworded, 0 retired; 0 to relearn\n"
    expect read_file("deck.json") == saved
    expect read_file("notes/cells.md") == cells
  })
}

type Pieces = List<Piece> where it.size <= 6

test "the saved deck has the cards of every note, and the notes are left as they were" (
  contents: [Pieces; 3],
  style: Style,
) with scenarios {
  var files = List<(Text, List<u8>)>(), marked = List<Card>(), warned = ""
  for at, name in ["a.md", "b/c/d é.markdown", "e.TXT"] {
    written = writer.write(name, ["a", "d é", "e"][at], contents[at], style)
    marked.extend(written.cards)
    for warning in written.warnings {
      warned.add("notecards: {name}:{warning.line else 0}: {warning.message}\n")
    }

    for path in [name, ".git/{name}", "b/.{at}.md", "{name}~"] {
      files.push(("notes/{path}", copy written.text.bytes))
    }
  }

  scenarios.run(main, autostart: false, files: files.map(x => (x.0[..], x.1[..])), () => {
    for _ in 0..2 {
      result = run_command("update notes --deck notes/deck.json")
      expect result.exit_code == 0 and result.stderr == warned
      saved = deck.decode(read_file("notes/deck.json") else "")
      expect saved.entries.map(entry => entry.card) == marked
      expect saved.entries.all(entry => not entry.retired and not entry.relearn)
    }

    for (path, bytes) in files { expect scenarios.read_file_bytes(path) == bytes }
  })
}

test "a dry run prints what a real one does, and saves nothing" with scenarios {
  with_edited_notes(() => {
    saved = read_file("deck.json")
    dry = run_command("{update_command} --dry-run")
    expect dry.stdout.ends_with("0 new, 0 restored, 2 moved, 1 reworded, 0 retired; 1 to relearn\n")
    expect read_file("deck.json") == saved
    expect run_command(update_command) == dry
    expect run_command("update notes --deck other.json --dry-run").exit_code == 0
    expect read_file("other.json") is none
  })
}

test "a dry run lists rewordings and retirements, and the export still has the old cards"
    with scenarios {
  with_notes(() => {
    write_file(
      "notes/cells.md",
      """
        # Cells
        - [x] osmosis ::: diffusion of water
          - Needs energy? :: No <!-- check -->

        \{\{A}} pairs with T, and T with \{\{A}}.

        ```hs
        fit :: Model
        ```

        A \{\{lost phrase

        """,
    )
    stdout = """
      new #1 cells.md:2: osmosis
      new #2 cells.md:2: diffusion of water
      new #3 cells.md:3: Needs energy?
      new #4 cells.md:5: [...] pairs with T, and T with [...].
      4 cards: 4 new, 0 restored, 0 moved, 0 reworded, 0 retired; 0 to relearn

      """
    stderr = "notecards: cells.md:11: \"\{\{\" is never closed, so it makes no card\n"
    expect run_command(update_command) == CommandResult { stdout, stderr }

    write_file(
      "notes/cells.md",
      "# Cells\n- [ ] osmosis ::: diffusion of a solvent\n  - Needs energy?\n    :: No\n",
    )
    expect output_of("update notes --dry-run") == """
      reworded #1 cells.md:2: osmosis
        old answer: diffusion of water
        relearn: diffusion of a solvent
      reworded #2 cells.md:2: diffusion of a solvent
        old question: diffusion of water
      retired #4 cells.md:5: [...] pairs with T, and T with [...].
      3 cards: 0 new, 0 restored, 0 moved, 2 reworded, 1 retired; 1 to relearn

      """

    expect output_of("export") == """
      id,context,question,answer,relearn,source
      1,Cells,osmosis,diffusion of water,,cells.md:2
      2,Cells,diffusion of water,osmosis,,cells.md:2
      3,Cells > osmosis,Needs energy?,No,,cells.md:3
      4,Cells,"[...] pairs with T, and T with [...].",A,,cells.md:5

      """
  })
}

test "a tidied question goes before a retired card, and copies follow their notes to a new folder"
    with scenarios {
  saved = cards_in("drugs.md", "Dose? :: 5 mg")
    + cards_in("drugs.md", "dose :: 50 mg")
    + cards_in("inbox/smith.md", "Design? :: RCT")
    + cards_in("inbox/lee.md", "Design? :: RCT")
  with_no_files(() => {
    write_file("deck.json", first_version_deck(saved, retired: [1], marked: [3]))
    write_file("notes/drugs.md", "Dose? :: 5 mg\n")
    write_file("notes/done/lee.md", "Design? :: RCT\n")
    write_file("notes/done/smith.md", "Design? :: RCT\n")
    expect output_of("update notes") == """
      reworded #2 drugs.md:1: Dose?
        old question: dose
        old answer: 50 mg
        relearn: 5 mg
      moved #3 done/smith.md:1: Design?
        from: inbox/smith.md
        to: done/smith.md
      moved #4 done/lee.md:1: Design?
        from: inbox/lee.md
        to: done/lee.md
      3 cards: 0 new, 0 restored, 2 moved, 1 reworded, 0 retired; 2 to relearn

      """

    expect run_command("relearned 2 9 --deck deck.json")
      == failure("the deck has no card #9, so nothing was changed")
    expect output_of("relearned 3") == "1 card left to relearn\n"
  })
}

test "a swap is marked by the first update of a deck that an earlier version saved" with scenarios {
  saved = first_version_deck(cards_in("eeg.md", `Alpha is {{4-8 Hz}} and theta is {{8-12 Hz}}.`))
  with_notes(() => {
    write_file("deck.json", saved)
    write_file("notes/eeg.md", `Alpha is {{8-12 Hz}} and theta is {{4-8 Hz}}.`)
    expect run_command(update_command).stdout.ends_with("2 reworded, 0 retired; 2 to relearn\n")
  })
}

test "notes that can't be read retire nothing" with scenarios {
  with_edited_notes(() => {
    saved = read_file("deck.json")
    expect run_command("update ntoes --deck deck.json") == failure("ntoes: no such file or folder")
    write_file("notes/cells.md", [u8(0xff)])
    expect run_command(update_command) == failure("notes/cells.md: it isn't UTF-8 text")
    expect read_file("deck.json") == saved
  })
}

test "a file that isn't a deck is never overwritten" with scenarios {
  with_notes(() => {
    result = run_command("update notes --deck notes/fit.hs")
    expect result.exit_code == 1 and result.stderr.contains("the deck can't be read")
    expect read_file("notes/fit.hs") == "fit :: Model"
    expect run_command("update notes --deck notes/deck.md")
      == failure("the deck would be read as a note, so give it a name such as deck.json")
  })
}

test "a deck with an id cut from its middle is refused and left alone" with scenarios {
  note = "Dose? :: 5 mg\nRoute? :: oral\n"
  saved = first_version_deck(cards_in("drugs.md", note)).replace(`"id": 2`, `"id": 3`)
  with_no_files(() => {
    write_file("deck.json", saved)
    write_file("notes/drugs.md", note)
    result = run_command(update_command)
    expect result.exit_code == 1 and result.stdout == ""
    expect result.stderr.contains("the deck can't be read") and read_file("deck.json") == saved
  })
}

test "a mark is cleared only for the cards that she names, and stays cleared" with scenarios {
  with_edited_notes(() => {
    expect run_command(update_command).exit_code == 0
    expect run_command("relearned 1 {each(0, 4)} --deck deck.json").exit_code == 1
    expect run_command("relearned 4 --deck deck.json")
      == failure("the deck has no card #4, so nothing was changed")
    expect run_command("relearned 1 --deck none.json")
      == failure("none.json: no such file or folder")
    expect run_command("relearned --deck deck.json").exit_code == 2
    expect run_command("relearned 2 3 --deck deck.json").stdout == "1 card left to relearn\n"
    expect run_command("relearned 1 --deck deck.json").stdout == "0 cards left to relearn\n"
    expect run_command(update_command).stdout.ends_with("; 0 to relearn\n")
  })
}

test "clearing marks changes nothing else in the saved deck" with scenarios {
  with_edited_notes(() => {
    write_file("notes/lab/log.TXT", "osmosis ::: diffusion of a solvent\n")
    expect run_command(update_command).stdout.ends_with("; 2 to relearn\n")
    saved = read_file("deck.json") else panic("the update saved a deck")
    expect run_command("relearned 1 2 4 --deck deck.json").exit_code == 1
    expect read_file("deck.json") == saved
    expect run_command("relearned 1 3 1 --deck deck.json").stdout == "1 card left to relearn\n"
    expect read_file("deck.json") == saved.replace_first(`"relearn": true`, `"relearn": false`)
  })
}

test "export prints the saved deck" with scenarios {
  with_edited_notes(() => {
    stdout = """
      id,context,question,answer,relearn,source
      1,Cells,What makes ATP?,Mitochondria,,cells.md:3
      2,Cells,osmosis,diffusion of water,,cells.md:5
      3,Cells,diffusion of water,osmosis,,cells.md:5

      """
    expect run_command("export --deck deck.json") == CommandResult { stdout }
    expect run_command("export --deck none.json") == failure("none.json: no such file or folder")
  })
}
