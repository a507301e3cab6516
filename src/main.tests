// These tests run the real main on a simulated machine.
import server/scenarios { CommandResult, check_all_or_nothing, check_concurrent }
import server/scenarios { read_file, run_command, write_file }
import ./cards { Card }
import ./writer { Piece, Style, dollar_warning }

const cells = "# Cells\n\nWhat makes ATP? :: Mitochondria\n\nosmosis ::: diffusion of water\n"
const update_command = "update notes --deck deck.json"

fn with_notes(scene: fn()) {
  files = [
    ("notes/cells.md", cells),
    ("notes/lab/log.TXT", ""),
    ("notes/.trash/old.md", "Deleted? :: yes"),
    ("notes/fit.hs", "fit :: Model"),
  ]
  scenarios.run(main, autostart: false, files: files.map(x => (x.0, x.1.bytes)), scene)
}

// Starts with a deck, and with notes in which a card has since moved and an answer has changed.
fn with_edited_notes(scene: fn()) {
  with_notes(() => {
    expect run_command(update_command).exit_code == 0
    write_file("notes/cells.md", "# Cells\n\nWhat makes ATP? :: ATP synthase\n")
    write_file("notes/lab/log.TXT", "osmosis ::: diffusion of water\n")
    scene()
  })
}

fn failure(message: Str) -> CommandResult {
  CommandResult { exit_code: 1, stderr: "notecards: {message}\n" }
}

test "the first run makes a deck from the notes, and the second changes nothing" with scenarios {
  with_notes(() => {
    stdout = """
      new #1 cells.md:3: What makes ATP?
      new #2 cells.md:5: osmosis
      new #3 cells.md:5: diffusion of water
      3 cards: 3 new, 0 restored, 0 moved, 0 reworded, 0 retired; 0 to relearn

      """
    expect run_command(update_command) == CommandResult { stdout }
    saved = read_file("deck.json")
    expect run_command(update_command).stdout
      == "3 cards: 0 new, 0 restored, 0 moved, 0 reworded, 0 retired; 0 to relearn\n"
    expect read_file("deck.json") == saved
    expect read_file("notes/cells.md") == cells
  })
}

type Pieces = List<Piece> where it.size <= 6

test "the saved deck has the cards of every note, and the notes are left as they were" (
  contents: [Pieces; 3],
  style: Style,
) with scenarios {
  var files = List<(Text, List<u8>)>(), marked = List<Card>(), warned = ""
  for at, name in ["a.md", "b/c/d é.markdown", "e.TXT"] {
    written = writer.write(name, ["a", "d é", "e"][at], contents[at], style)
    marked.extend(written.cards)
    for warning in written.warnings {
      warned.add("notecards: {name}:{warning.line else 0}: {warning.message}\n")
    }

    for path in [name, ".git/{name}", "b/.{at}.md", "{name}~"] {
      files.push(("notes/{path}", copy written.text.bytes))
    }
  }

  scenarios.run(main, autostart: false, files: files.map(x => (x.0[..], x.1[..])), () => {
    for _ in 0..2 {
      result = run_command("update notes --deck notes/deck.json")
      expect result.exit_code == 0 and result.stderr == warned
      saved = deck.decode(read_file("notes/deck.json") else "")
      expect saved.entries.map(entry => entry.card) == marked
      expect saved.entries.all(entry => not entry.retired and not entry.relearn)
    }

    for (path, bytes) in files { expect scenarios.read_file_bytes(path) == bytes }
  })
}

test "a dry run prints what a real one does, and saves nothing" with scenarios {
  with_edited_notes(() => {
    saved = read_file("deck.json")
    dry = run_command("{update_command} --dry-run")
    expect dry.stdout.ends_with("0 new, 0 restored, 2 moved, 1 reworded, 0 retired; 1 to relearn\n")
    expect read_file("deck.json") == saved
    expect run_command(update_command) == dry
    expect run_command("update notes --deck other.json --dry-run").exit_code == 0
    expect read_file("other.json") is none
  })
}

test "a swap is marked by the first update of a deck that an earlier version saved" with scenarios {
  saved = """
    \{"cards": [
      \{"id": 1, "retired": false, "relearn": false, "card": \{"kind": "hidden_phrase",
        "context": "", "question": "Alpha is [...] and theta is 8-12 Hz.", "answer": "4-8 Hz",
        "place": \{"file": "eeg.md", "parents": []}, "line": 1}},
      \{"id": 2, "retired": false, "relearn": false, "card": \{"kind": "hidden_phrase",
        "context": "", "question": "Alpha is 4-8 Hz and theta is [...].", "answer": "8-12 Hz",
        "place": \{"file": "eeg.md", "parents": []}, "line": 1}}
    ]}
    """
  with_notes(() => {
    write_file("deck.json", saved)
    write_file("notes/eeg.md", `Alpha is {{8-12 Hz}} and theta is {{4-8 Hz}}.`)
    expect run_command(update_command).stdout.ends_with("2 reworded, 0 retired; 2 to relearn\n")
  })
}

test "a mistaken mark gets a warning, and the rest is still drawn" with scenarios {
  with_notes(() => {
    write_file("notes/cells.md", "a ::\n\nb\u{1b}[2J :: c")
    result = run_command(update_command)
    expect result.stderr
      == "notecards: cells.md:1: nothing comes after the colons, so they make no card\n"
    expect result.exit_code == 0 and result.stdout.starts_with("new #1 cells.md:3: b")
    expect not result.stdout.contains("\u{1b}")
  })
}

test "a hidden phrase that's lost between dollar signs gets a warning" with scenarios {
  with_notes(() => {
    lost = `- Paying $20 raised {{effort}} ($p < .05$).`
    kept = `- Paying \$5 raised {{speed}} ($p < .01$).`
    write_file("notes/cells.md", "{lost}\n{kept}\n")
    expect run_command(update_command) == CommandResult {
      stdout: "new #1 cells.md:2: Paying \\$5 raised [...] ($p < .01$).\n"
        + "1 card: 1 new, 0 restored, 0 moved, 0 reworded, 0 retired; 0 to relearn\n",
      stderr: "notecards: cells.md:1: {dollar_warning}\n",
    }
  })
}

test "colons that are lost between dollar signs get a warning" with scenarios {
  with_notes(() => {
    write_file("notes/cells.md", "Cost per scan in US$? :: 500$\n")
    expect run_command(update_command) == CommandResult {
      stdout: "0 cards: 0 new, 0 restored, 0 moved, 0 reworded, 0 retired; 0 to relearn\n",
      stderr: "notecards: cells.md:1: {dollar_warning}\n",
    }
  })
}

test "notes that can't be read retire nothing" with scenarios {
  with_edited_notes(() => {
    saved = read_file("deck.json")
    expect run_command("update ntoes --deck deck.json") == failure("ntoes: no such file or folder")
    write_file("notes/cells.md", [u8(0xff)])
    expect run_command(update_command) == failure("notes/cells.md: it isn't UTF-8 text")
    expect read_file("deck.json") == saved
  })
}

test "a file that isn't a deck is never overwritten" with scenarios {
  with_notes(() => {
    result = run_command("update notes --deck notes/fit.hs")
    expect result.exit_code == 1 and result.stderr.contains("the deck can't be read")
    expect read_file("notes/fit.hs") == "fit :: Model"
    expect run_command("update notes --deck notes/deck.md")
      == failure("the deck would be read as a note, so give it a name such as deck.json")
  })
}

test "a mark is cleared only for the cards that she names, and stays cleared" with scenarios {
  with_edited_notes(() => {
    expect run_command(update_command).exit_code == 0
    expect run_command("relearned 1 {each(0, 4)} --deck deck.json").exit_code == 1
    expect run_command("relearned 4 --deck deck.json")
      == failure("the deck has no card #4, so nothing was changed")
    expect run_command("relearned 1 --deck none.json")
      == failure("none.json: no such file or folder")
    expect run_command("relearned --deck deck.json").exit_code == 2
    expect run_command("relearned 2 3 --deck deck.json").stdout == "1 card left to relearn\n"
    expect run_command("relearned 1 --deck deck.json").stdout == "0 cards left to relearn\n"
    expect run_command(update_command).stdout.ends_with("; 0 to relearn\n")
  })
}

test "clearing marks changes nothing else in the saved deck" with scenarios {
  with_edited_notes(() => {
    write_file("notes/lab/log.TXT", "osmosis ::: diffusion of a solvent\n")
    expect run_command(update_command).stdout.ends_with("; 2 to relearn\n")
    saved = read_file("deck.json") else panic("the update saved a deck")
    expect run_command("relearned 1 2 4 --deck deck.json").exit_code == 1
    expect read_file("deck.json") == saved
    expect run_command("relearned 1 3 1 --deck deck.json").stdout == "1 card left to relearn\n"
    expect read_file("deck.json") == saved.replace_first(`"relearn": true`, `"relearn": false`)
  })
}

// Starts with a deck in which #1 and #2 have been reworded, #3 has been retired and #4 is new.
fn with_guesses(scene: fn()) {
  with_notes(() => {
    write_file("notes/cells.md", "p :: 1\nq :: 2\nr :: 3\n")
    expect run_command(update_command).exit_code == 0
    write_file("notes/cells.md", "s\u{1b} :: 4\np :: 5\nq :: 6\n")
    expect run_command(update_command).stdout.ends_with("2 reworded, 1 retired; 2 to relearn\n")
    scene()
  })
}

test "ids are split from left to right" with scenarios {
  with_guesses(() => {
    stdout = """
      retired #2 cells.md:2: q
      new #5 cells.md:3: q
      retired #1 cells.md:1: p
      new #6 cells.md:2: p
      0 cards left to relearn

      """
    expect run_command("split 2 1 --deck deck.json") == CommandResult { stdout }
    expect run_command(update_command).stdout
      == "3 cards: 0 new, 0 restored, 0 moved, 0 reworded, 0 retired; 0 to relearn\n"
  })
}

test "pairs are joined from left to right, each in the deck that the one before has left"
    with scenarios {
  with_guesses(() => {
    expect run_command("split 1 --deck deck.json").exit_code == 0
    result = run_command("join 3 4 1 3 --deck deck.json")
    expect result.exit_code == 0 and not result.stdout.contains("\u{1b}")
    question = printf.replace_control_chars("s\u{1b}")
    expect result.stdout.lines() == [
      "joined #4 into #3 cells.md:1: {question}",
      "  relearn: 4",
      "joined #3 into #1 cells.md:1: {question}",
      "  relearn: 4",
      "2 cards left to relearn",
    ]
  })
}

table Mistaken   | arguments: Str | reason: Str {
  join_unknown   | "join 3 9"     | "the deck has no card #9"
  join_backward  | "join 4 3"     | "card #4 isn't retired"
  join_itself    | "join 3 3"     | "card #3 is retired"
  join_twice     | "join 3 4 3 1" | "card #3 isn't retired"
  join_given_up  | "join 3 4 4 1" | "card #4 was given up in a join"
  split_unknown  | "split 1 9"    | "the deck has no card #9"
  split_retired  | "split 1 3 9"  | "card #3 is retired"
  split_twice    | "split 1 1"    | "card #1 is retired"
  split_new      | "split 4"      | "card #4 has no rewording or join to undo"
  split_just_new | "split 1 5"    | "card #5 has no rewording or join to undo"
}

test "if any id can't be corrected, nothing is changed or printed" with scenarios {
  mistaken = each(Mistaken.all)
  with_guesses(() => {
    saved = read_file("deck.json")
    expect run_command("{mistaken.arguments} --deck deck.json")
      == failure("{mistaken.reason}, so nothing was changed")
    expect read_file("deck.json") == saved
  })
}

test "a correction needs its ids and a deck" with scenarios {
  with_guesses(() => {
    for wrong in ["split", "join", "join 3", "join 3 4 1", "join 3 x"] {
      expect run_command("{wrong} --deck deck.json").exit_code == 2
    }

    expect run_command("{each("split 1", "join 3 4")} --deck none.json")
      == failure("none.json: no such file or folder")
    expect read_file("none.json") is none
  })
}

fn output_of(command: Str) -> Text {
  result = run_command("{command} --deck deck.json")
  expect result.exit_code == 0 and result.stderr == ""
  result.stdout
}

// Its deck was saved before there were corrections.
test "wrong guesses of both kinds are corrected, and stay so" with scenarios {
  saved = """
    \{"cards": [
      \{"id": 1, "retired": false, "relearn": false, "card": \{"kind": "question",
        "context": "Drugs", "question": "Half-life of caffeine?", "answer": "5 hours",
        "place": \{"file": "drugs.md", "parents": ["Drugs"]}, "line": 2}},
      \{"id": 2, "retired": false, "relearn": false, "card": \{"kind": "question",
        "context": "Drugs", "question": "Which drug blocks NMDA receptors?", "answer": "Ketamine",
        "place": \{"file": "drugs.md", "parents": ["Drugs"]}, "line": 3}},
      \{"id": 3, "retired": false, "relearn": false, "card": \{"kind": "question",
        "context": "Methods", "question": "Sample size?", "answer": "24",
        "place": \{"file": "methods.md", "parents": ["Methods"]}, "line": 2}},
      \{"id": 4, "retired": false, "relearn": false, "card": \{"kind": "hidden_phrase",
        "context": "Methods", "question": "Power is [...].", "answer": "1 - beta",
        "place": \{"file": "methods.md", "parents": ["Methods"]}, "line": 3}}
    ]}
    """
  with_notes(() => {
    write_file("deck.json", saved)
    write_file("notes/cells.md", "")
    write_file(
      "notes/drugs.md",
      """
        # Drugs
        - Half-life of nicotine? :: 2 hours
        - Name an NMDA antagonist :: Ketamine

        """,
    )
    write_file(
      "notes/methods.md",
      """
        # Methods
        - Power is \{\{1 - beta}}.
        ## Design
        - We tested \{\{26}} people, all adults.

        """,
    )
    expect output_of("update notes") == """
      reworded #1 drugs.md:2: Half-life of nicotine?
        old question: Half-life of caffeine?
        old answer: 5 hours
        relearn: 2 hours
      retired #2 drugs.md:3: Which drug blocks NMDA receptors?
      retired #3 methods.md:2: Sample size?
      new #5 drugs.md:3: Name an NMDA antagonist
      new #6 methods.md:4: We tested [...] people, all adults.
      4 cards: 2 new, 0 restored, 0 moved, 1 reworded, 2 retired; 1 to relearn

      """

    expect output_of("join 2 5 3 6") == """
      joined #5 into #2 drugs.md:3: Name an NMDA antagonist
      joined #6 into #3 methods.md:4: We tested [...] people, all adults.
        relearn: 26
      2 cards left to relearn

      """

    expect run_command("split 1 4 --deck deck.json")
      == failure("card #4 has no rewording or join to undo, so nothing was changed")

    expect output_of("split 1") == """
      retired #1 drugs.md:2: Half-life of caffeine?
      new #7 drugs.md:2: Half-life of nicotine?
      1 card left to relearn

      """

    expect output_of("update notes") == """
      4 cards: 0 new, 0 restored, 0 moved, 0 reworded, 0 retired; 1 to relearn

      """

    expect output_of("export --retired") == """
      id,question,answer,source,joined
      1,Half-life of caffeine?,5 hours,drugs.md:2,
      5,Name an NMDA antagonist,Ketamine,drugs.md:3,2
      6,"We tested [...] people, all adults.",26,methods.md:4,3

      """

    write_file(
      "notes/drugs.md",
      """
        # Drugs
        - Half-life of nicotine? :: 2 hours
        - Name an NMDA antagonist :: Ketamine
        - Half-life of caffeine? :: 5 hours

        """,
    )
    write_file("notes/exam.md", "# Exam\n- Name an NMDA antagonist :: Ketamine\n")
    expect output_of("update notes") == """
      restored #1 drugs.md:4: Half-life of caffeine?
      new #8 exam.md:2: Name an NMDA antagonist
      6 cards: 1 new, 1 restored, 0 moved, 0 reworded, 0 retired; 1 to relearn

      """

    expect output_of("export") == """
      id,context,question,answer,relearn,source
      1,Drugs,Half-life of caffeine?,5 hours,,drugs.md:4
      2,Drugs,Name an NMDA antagonist,Ketamine,,drugs.md:3
      3,Methods > Design,"We tested [...] people, all adults.",26,relearn,methods.md:4
      4,Methods,Power is [...].,1 - beta,,methods.md:2
      7,Drugs,Half-life of nicotine?,2 hours,,drugs.md:2
      8,Exam,Name an NMDA antagonist,Ketamine,,exam.md:2

      """
  })
}

test "cards get their notes' names, and a new title changes nothing else" with scenarios {
  with_notes(() => {
    write_file(
      "notes/cells.md",
      "Who named the cell? :: Hooke\n\n# Organelles\nWhich one makes ATP? :: Mitochondria\n",
    )
    write_file("notes/papers/Lee_et_al.2021.md", "## Methods\n- Design\n  - Sample size? :: 86\n")
    write_file("notes/smith2019.md", "Sample size? :: 24\n")
    rem = "REM recurs every \{\{90 minutes}}.\n"
    write_file(
      "notes/x17.md",
      "---\ntags: [sleep]\ntitle: \"Sleep,  dreams: a review\"\n---\n{rem}",
    )
    expect output_of("update notes") == """
      new #1 cells.md:1: Who named the cell?
      new #2 cells.md:4: Which one makes ATP?
      new #3 papers/Lee_et_al.2021.md:3: Sample size?
      new #4 smith2019.md:1: Sample size?
      new #5 x17.md:5: REM recurs every [...].
      5 cards: 5 new, 0 restored, 0 moved, 0 reworded, 0 retired; 0 to relearn

      """

    expect output_of("export") == """
      id,context,question,answer,relearn,source
      1,cells,Who named the cell?,Hooke,,cells.md:1
      2,Organelles,Which one makes ATP?,Mitochondria,,cells.md:4
      3,Lee et al.2021 > Methods > Design,Sample size?,86,,papers/Lee_et_al.2021.md:3
      4,smith2019,Sample size?,24,,smith2019.md:1
      5,"Sleep, dreams: a review",REM recurs every [...].,90 minutes,,x17.md:5

      """

    write_file(
      "notes/cells.md",
      "---\ntitle: Cell_biology\n---\nWho named the cell? :: Hooke\n\n"
        + "Organelles\n==========\nWhich one makes ATP? :: Mitochondria\n",
    )
    write_file(
      "notes/smith2019.md",
      "---\njournal:\n  title: Nature\ntitle: 'Smith :: naps'\n---\nSample size? :: 24\n",
    )
    write_file("notes/x17.md", "---\ntitle: >-\n  Sleep and dreams\n---\n{rem}")
    expect output_of("update notes")
      == "5 cards: 0 new, 0 restored, 0 moved, 0 reworded, 0 retired; 0 to relearn\n"

    expect output_of("export") == """
      id,context,question,answer,relearn,source
      1,Cell_biology,Who named the cell?,Hooke,,cells.md:4
      2,Organelles,Which one makes ATP?,Mitochondria,,cells.md:8
      3,Lee et al.2021 > Methods > Design,Sample size?,86,,papers/Lee_et_al.2021.md:3
      4,Smith :: naps,Sample size?,24,,smith2019.md:6
      5,x17,REM recurs every [...].,90 minutes,,x17.md:5

      """
  })
}

test "a deck from before there were names gets them, and only a real move is reported"
    with scenarios {
  saved = """
    \{"cards": [
      \{"id": 1, "retired": false, "relearn": false, "card": \{"kind": "question",
        "context": "Results", "question": "Effect size?", "answer": "d = 0.8",
        "place": \{"file": "inbox.md", "parents": ["Results"]}, "line": 2}},
      \{"id": 2, "retired": false, "relearn": false, "card": \{"kind": "hidden_phrase",
        "context": "", "question": "Power is [...].", "answer": "1 - beta",
        "place": \{"file": "stats.txt", "parents": []}, "line": 1}}
    ]}
    """
  with_notes(() => {
    write_file("deck.json", saved)
    write_file("notes/cells.md", "")
    write_file("notes/jones_2023.md", "## Results\nEffect size? :: d = 0.8\n")
    write_file("notes/stats.txt", "Power is \{\{1 - beta}}.\n")
    expect output_of("update notes") == """
      moved #1 jones_2023.md:2: Effect size?
        from: inbox.md > Results
        to: jones_2023.md > Results
      2 cards: 0 new, 0 restored, 1 moved, 0 reworded, 0 retired; 0 to relearn

      """

    expect output_of("export") == """
      id,context,question,answer,relearn,source
      1,jones 2023 > Results,Effect size?,d = 0.8,,jones_2023.md:2
      2,stats,Power is [...].,1 - beta,,stats.txt:1

      """
  })
}

test "tables, quotations and formulas are read whole, so just a real change is reported"
    with scenarios {
  with_notes(() => {
    write_file("notes/cells.md", "")
    write_file(
      "notes/bands.md",
      """
        Band | Range
        --- | ---
        Alpha | \{\{8-12 Hz}}
        Theta | \{\{4-8 Hz}}

        | Stage | Wave
        | :-- | --:
        | N2 | \{\{spindle}}
        | N3 | \{\{delta}}

        Bayes gives P(A | B) from
        the prior and \{\{P(B | A)}}.

        """,
    )

    write_file(
      "notes/quote.md",
      """
        - > Dose? :: 5 mg,
          > never with alcohol
        - > Spindles last about
          > \{\{one second}} in adults.
        - > ```haskell
          > map :: a -> b
          > ```

        """,
    )

    write_file(
      "notes/rule.md",
      """
        Hamilton's rule? ::
        $$
        rB
        > C
        $$

        > Bound? ::
        > $$
        > x
        > > y
        > $$

        """,
    )

    expect output_of("update notes") == """
      new #1 bands.md:3: Alpha | [...]
      new #2 bands.md:4: Theta | [...]
      new #3 bands.md:8: | N2 | [...]
      new #4 bands.md:9: | N3 | [...]
      new #5 bands.md:11: Bayes gives P(A | B) from the prior and [...].
      new #6 quote.md:1: > Dose?
      new #7 quote.md:3: > Spindles last about [...] in adults.
      new #8 rule.md:1: Hamilton's rule?
      new #9 rule.md:7: Bound?
      9 cards: 9 new, 0 restored, 0 moved, 0 reworded, 0 retired; 0 to relearn

      """

    expect output_of("export") == """
      id,context,question,answer,relearn,source
      1,bands,Alpha | [...],8-12 Hz,,bands.md:3
      2,bands,Theta | [...],4-8 Hz,,bands.md:4
      3,bands,| N2 | [...],spindle,,bands.md:8
      4,bands,| N3 | [...],delta,,bands.md:9
      5,bands,Bayes gives P(A | B) from the prior and [...].,P(B | A),,bands.md:11
      6,quote,> Dose?,"5 mg, never with alcohol",,quote.md:1
      7,quote,> Spindles last about [...] in adults.,one second,,quote.md:3
      8,rule,Hamilton's rule?,$$ rB > C $$,,rule.md:1
      9,rule,Bound?,$$ x > y $$,,rule.md:7

      """

    write_file(
      "notes/bands.md",
      """
        Band | Range
        --- | ---
        Alpha | \{\{8-12 Hz}}
        Theta | \{\{4-8 Hz}}
        Delta | \{\{1-4 Hz}}

        | Stage | Wave
        | :-- | --:
        | N2 | \{\{spindle}}
        | N3 | \{\{delta}}

        Bayes gives P(A | B) from
        the prior and \{\{P(B | A)}}.

        """,
    )

    write_file(
      "notes/quote.md",
      """
        - > Dose? :: 5 mg,
          > only with food
        - > Spindles last about
          > \{\{one second}} in adults.
        - > ```haskell
          > map :: a -> b
          > ```

        """,
    )

    write_file(
      "notes/rule.md",
      """
        Hamilton's rule? ::
        $$
        rB > C
        $$

        > Bound? ::
        > $$
        > x > y
        > $$

        """,
    )

    expect output_of("update notes") == """
      reworded #6 quote.md:1: > Dose?
        old answer: 5 mg, never with alcohol
        relearn: 5 mg, only with food
      new #10 bands.md:5: Delta | [...]
      10 cards: 1 new, 0 restored, 0 moved, 1 reworded, 0 retired; 1 to relearn

      """
  })
}

test "a name or a heading doesn't show an answer that differs only in its underscores"
    with scenarios {
  with_notes(() => {
    write_file("notes/cells.md", "")
    write_file("notes/Krebs_cycle.md", "Which cycle makes NADH? :: [[Krebs_cycle]]\n")
    write_file(
      "notes/energy.md",
      "# The Krebs_cycle in cells\nNADH comes from the \{\{Krebs cycle}}.\n",
    )
    write_file(
      "notes/pandas_read_csv.md",
      "Which function loads a table? :: `read_csv`\nWhat does it return? :: A data frame\n",
    )
    write_file("notes/read_csv.md", "Load a table with \{\{read_csv}}.\n")
    expect output_of("update notes") == """
      new #1 Krebs_cycle.md:1: Which cycle makes NADH?
      new #2 energy.md:2: NADH comes from the [...].
      new #3 pandas_read_csv.md:1: Which function loads a table?
      new #4 pandas_read_csv.md:2: What does it return?
      new #5 read_csv.md:1: Load a table with [...].
      5 cards: 5 new, 0 restored, 0 moved, 0 reworded, 0 retired; 0 to relearn

      """

    expect output_of("export") == """
      id,context,question,answer,relearn,source
      1,,Which cycle makes NADH?,[[Krebs_cycle]],,Krebs_cycle.md:1
      2,The [...] in cells,NADH comes from the [...].,Krebs cycle,,energy.md:2
      3,pandas [...],Which function loads a table?,`read_csv`,,pandas_read_csv.md:1
      4,pandas read csv,What does it return?,A data frame,,pandas_read_csv.md:2
      5,,Load a table with [...].,read_csv,,read_csv.md:1

      """
  })
}

test "export prints the saved deck" with scenarios {
  with_edited_notes(() => {
    stdout = """
      id,context,question,answer,relearn,source
      1,Cells,What makes ATP?,Mitochondria,,cells.md:3
      2,Cells,osmosis,diffusion of water,,cells.md:5
      3,Cells,diffusion of water,osmosis,,cells.md:5

      """
    expect run_command("export --deck deck.json") == CommandResult { stdout }
    expect run_command("export --deck none.json") == failure("none.json: no such file or folder")
  })
}

test "whatever fails in an update, the deck is the old one or the new one" with scenarios {
  with_edited_notes(() => check_all_or_nothing(update_command))
}

test "whatever fails as a mark is cleared, the deck is the old one or the new one" with scenarios {
  with_edited_notes(() => {
    expect run_command(update_command).stdout.ends_with("; 1 to relearn\n")
    check_all_or_nothing("relearned 1 --deck deck.json")
  })
}

test "whatever fails in a correction, the deck is the old one or the new one" with scenarios {
  correction = each("split 1 2", "join 3 4")
  with_guesses(() => check_all_or_nothing("{correction} --deck deck.json"))
}

table Concurrent | arguments: Str {
  update         | "update notes --deck deck.json"
  update_part    | "update notes/lab --deck deck.json"
  dry_run        | "update notes --deck deck.json --dry-run"
  relearned      | "relearned 1 --deck deck.json"
  export         | "export --deck deck.json"
}

test "two commands at once act as if one ran after the other" (
  first: Concurrent,
  second: Concurrent,
) with scenarios {
  with_edited_notes(() => check_concurrent(first.arguments, second.arguments))
}

table Rival  | arguments: Str {
  update     | "update notes/lab --deck deck.json"
  relearned  | "relearned 1 2 --deck deck.json"
  split      | "split 1 2 --deck deck.json"
  join       | "join 3 4 --deck deck.json"
  join_other | "join 3 1 --deck deck.json"
  split_one  | "split 2 --deck deck.json"
}

test "a correction and another command at once act as if one ran after the other" (
  first: Rival,
  second: Rival,
) with scenarios {
  set_time_limit(120s)
  with_guesses(() => check_concurrent(first.arguments, second.arguments))
}
