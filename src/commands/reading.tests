// These tests read notes through the real main, and look at the cards and the warnings.
import server/scenarios { CommandResult, run_command, write_file }
import ../samples { cards_in }
import ../writer { dollar_warning }
import ./machine { first_version_deck, output_of, update_command, with_no_files }

test "a mistaken mark gets a warning, and the rest is still drawn" with scenarios {
  with_no_files(() => {
    write_file("notes/cells.md", "a ::\n\nb\u{1b}[2J :: c")
    result = run_command(update_command)
    expect result.stderr
      == "notecards: cells.md:1: nothing comes after the colons, so they make no card\n"
    expect result.exit_code == 0 and result.stdout.starts_with("new #1 cells.md:3: b")
    expect not result.stdout.contains("\u{1b}")
  })
}

test "a hidden phrase that's lost between dollar signs gets a warning" with scenarios {
  with_no_files(() => {
    lost = `- Paying $20 raised {{effort}} ($p < .05$).`
    kept = `- Paying \$5 raised {{speed}} ($p < .01$).`
    write_file("notes/cells.md", "{lost}\n{kept}\n")
    expect run_command(update_command) == CommandResult {
      stdout: "new #1 cells.md:2: Paying \\$5 raised [...] ($p < .01$).\n"
        + "1 card: 1 new, 0 restored, 0 moved, 0 reworded, 0 retired; 0 to relearn\n",
      stderr: "notecards: cells.md:1: {dollar_warning}\n",
    }
  })
}

test "colons that are lost between dollar signs get a warning" with scenarios {
  with_no_files(() => {
    write_file("notes/cells.md", "Cost per scan in US$? :: 500$\n")
    expect run_command(update_command) == CommandResult {
      stdout: "0 cards: 0 new, 0 restored, 0 moved, 0 reworded, 0 retired; 0 to relearn\n",
      stderr: "notecards: cells.md:1: {dollar_warning}\n",
    }
  })
}

test "cards get their notes' names, and a new title changes nothing else" with scenarios {
  with_no_files(() => {
    write_file(
      "notes/cells.md",
      "Who named the cell? :: Hooke\n\n# Organelles\nWhich one makes ATP? :: Mitochondria\n",
    )
    write_file("notes/papers/Lee_et_al.2021.md", "## Methods\n- Design\n  - Sample size? :: 86\n")
    write_file("notes/smith2019.md", "Sample size? :: 24\n")
    rem = "REM recurs every \{\{90 minutes}}.\n"
    write_file(
      "notes/x17.md",
      "---\ntags: [sleep]\ntitle: \"Sleep,  dreams: a review\"\n---\n{rem}",
    )
    expect output_of("update notes") == """
      new #1 cells.md:1: Who named the cell?
      new #2 cells.md:4: Which one makes ATP?
      new #3 papers/Lee_et_al.2021.md:3: Sample size?
      new #4 smith2019.md:1: Sample size?
      new #5 x17.md:5: REM recurs every [...].
      5 cards: 5 new, 0 restored, 0 moved, 0 reworded, 0 retired; 0 to relearn

      """

    expect output_of("export") == """
      id,context,question,answer,relearn,source
      1,cells,Who named the cell?,Hooke,,cells.md:1
      2,Organelles,Which one makes ATP?,Mitochondria,,cells.md:4
      3,Lee et al.2021 > Methods > Design,Sample size?,86,,papers/Lee_et_al.2021.md:3
      4,smith2019,Sample size?,24,,smith2019.md:1
      5,"Sleep, dreams: a review",REM recurs every [...].,90 minutes,,x17.md:5

      """

    write_file(
      "notes/cells.md",
      "---\ntitle: Cell_biology\n---\nWho named the cell? :: Hooke\n\n"
        + "Organelles\n==========\nWhich one makes ATP? :: Mitochondria\n",
    )
    write_file(
      "notes/smith2019.md",
      "---\njournal:\n  title: Nature\ntitle: 'Smith :: naps'\n---\nSample size? :: 24\n",
    )
    write_file("notes/x17.md", "---\ntitle: >-\n  Sleep and dreams\n---\n{rem}")
    expect output_of("update notes")
      == "5 cards: 0 new, 0 restored, 0 moved, 0 reworded, 0 retired; 0 to relearn\n"

    expect output_of("export") == """
      id,context,question,answer,relearn,source
      1,Cell_biology,Who named the cell?,Hooke,,cells.md:4
      2,Organelles,Which one makes ATP?,Mitochondria,,cells.md:8
      3,Lee et al.2021 > Methods > Design,Sample size?,86,,papers/Lee_et_al.2021.md:3
      4,Smith :: naps,Sample size?,24,,smith2019.md:6
      5,x17,REM recurs every [...].,90 minutes,,x17.md:5

      """
  })
}

test "a deck from before there were names gets them, and only a real move is reported"
    with scenarios {
  inbox = cards_in("inbox.md", "## Results\nEffect size? :: d = 0.8")
  saved = first_version_deck(inbox + cards_in("stats.txt", `Power is {{1 - beta}}.`))
  with_no_files(() => {
    write_file("deck.json", saved)
    write_file("notes/jones_2023.md", "## Results\nEffect size? :: d = 0.8\n")
    write_file("notes/stats.txt", "Power is \{\{1 - beta}}.\n")
    expect output_of("update notes") == """
      moved #1 jones_2023.md:2: Effect size?
        from: inbox.md > Results
        to: jones_2023.md > Results
      2 cards: 0 new, 0 restored, 1 moved, 0 reworded, 0 retired; 0 to relearn

      """

    expect output_of("export") == """
      id,context,question,answer,relearn,source
      1,jones 2023 > Results,Effect size?,d = 0.8,,jones_2023.md:2
      2,stats,Power is [...].,1 - beta,,stats.txt:1

      """
  })
}

test "tables, quotations and formulas are read whole, so just a real change is reported"
    with scenarios {
  with_no_files(() => {
    write_file(
      "notes/bands.md",
      """
        Band | Range
        --- | ---
        Alpha | \{\{8-12 Hz}}
        Theta | \{\{4-8 Hz}}

        | Stage | Wave
        | :-- | --:
        | N2 | \{\{spindle}}
        | N3 | \{\{delta}}

        Bayes gives P(A | B) from
        the prior and \{\{P(B | A)}}.

        """,
    )

    write_file(
      "notes/quote.md",
      """
        - > Dose? :: 5 mg,
          > never with alcohol
        - > Spindles last about
          > \{\{one second}} in adults.
        - > ```haskell
          > map :: a -> b
          > ```

        """,
    )

    write_file(
      "notes/rule.md",
      """
        Hamilton's rule? ::
        $$
        rB
        > C
        $$

        > Bound? ::
        > $$
        > x
        > > y
        > $$

        """,
    )

    expect output_of("update notes") == """
      new #1 bands.md:3: Alpha | [...]
      new #2 bands.md:4: Theta | [...]
      new #3 bands.md:8: | N2 | [...]
      new #4 bands.md:9: | N3 | [...]
      new #5 bands.md:11: Bayes gives P(A | B) from the prior and [...].
      new #6 quote.md:1: > Dose?
      new #7 quote.md:3: > Spindles last about [...] in adults.
      new #8 rule.md:1: Hamilton's rule?
      new #9 rule.md:7: Bound?
      9 cards: 9 new, 0 restored, 0 moved, 0 reworded, 0 retired; 0 to relearn

      """

    expect output_of("export") == """
      id,context,question,answer,relearn,source
      1,bands,Alpha | [...],8-12 Hz,,bands.md:3
      2,bands,Theta | [...],4-8 Hz,,bands.md:4
      3,bands,| N2 | [...],spindle,,bands.md:8
      4,bands,| N3 | [...],delta,,bands.md:9
      5,bands,Bayes gives P(A | B) from the prior and [...].,P(B | A),,bands.md:11
      6,quote,> Dose?,"5 mg, never with alcohol",,quote.md:1
      7,quote,> Spindles last about [...] in adults.,one second,,quote.md:3
      8,rule,Hamilton's rule?,$$ rB > C $$,,rule.md:1
      9,rule,Bound?,$$ x > y $$,,rule.md:7

      """

    write_file(
      "notes/bands.md",
      """
        Band | Range
        --- | ---
        Alpha | \{\{8-12 Hz}}
        Theta | \{\{4-8 Hz}}
        Delta | \{\{1-4 Hz}}

        | Stage | Wave
        | :-- | --:
        | N2 | \{\{spindle}}
        | N3 | \{\{delta}}

        Bayes gives P(A | B) from
        the prior and \{\{P(B | A)}}.

        """,
    )

    write_file(
      "notes/quote.md",
      """
        - > Dose? :: 5 mg,
          > only with food
        - > Spindles last about
          > \{\{one second}} in adults.
        - > ```haskell
          > map :: a -> b
          > ```

        """,
    )

    write_file(
      "notes/rule.md",
      """
        Hamilton's rule? ::
        $$
        rB > C
        $$

        > Bound? ::
        > $$
        > x > y
        > $$

        """,
    )

    expect output_of("update notes") == """
      reworded #6 quote.md:1: > Dose?
        old answer: 5 mg, never with alcohol
        relearn: 5 mg, only with food
      new #10 bands.md:5: Delta | [...]
      10 cards: 1 new, 0 restored, 0 moved, 1 reworded, 0 retired; 1 to relearn

      """
  })
}

test "a list item with a bar ends a table, unless its marker is a whole cell" with scenarios {
  with_no_files(() => {
    write_file(
      "notes/doses.md",
      """
        Age | Dose
        --- | ---
        > 60 | \{\{2 mg}}
        - | \{\{none}}
        - See [[trial|the trial]] for
          the \{\{half-life}}.

        """,
    )
    expect output_of("update notes") == """
      new #1 doses.md:3: > 60 | [...]
      new #2 doses.md:4: - | [...]
      new #3 doses.md:5: See [[trial|the trial]] for the [...].
      3 cards: 3 new, 0 restored, 0 moved, 0 reworded, 0 retired; 0 to relearn

      """
  })
}

test "a name or a heading doesn't show an answer that differs only in its underscores"
    with scenarios {
  with_no_files(() => {
    write_file("notes/Krebs_cycle.md", "Which cycle makes NADH? :: [[Krebs_cycle]]\n")
    write_file(
      "notes/energy.md",
      "# The Krebs_cycle in cells\nNADH comes from the \{\{Krebs cycle}}.\n",
    )
    write_file(
      "notes/pandas_read_csv.md",
      "Which function loads a table? :: `read_csv`\nWhat does it return? :: A data frame\n",
    )
    write_file("notes/read_csv.md", "Load a table with \{\{read_csv}}.\n")
    expect output_of("update notes") == """
      new #1 Krebs_cycle.md:1: Which cycle makes NADH?
      new #2 energy.md:2: NADH comes from the [...].
      new #3 pandas_read_csv.md:1: Which function loads a table?
      new #4 pandas_read_csv.md:2: What does it return?
      new #5 read_csv.md:1: Load a table with [...].
      5 cards: 5 new, 0 restored, 0 moved, 0 reworded, 0 retired; 0 to relearn

      """

    expect output_of("export") == """
      id,context,question,answer,relearn,source
      1,,Which cycle makes NADH?,[[Krebs_cycle]],,Krebs_cycle.md:1
      2,The [...] in cells,NADH comes from the [...].,Krebs cycle,,energy.md:2
      3,pandas [...],Which function loads a table?,`read_csv`,,pandas_read_csv.md:1
      4,pandas read csv,What does it return?,A data frame,,pandas_read_csv.md:2
      5,,Load a table with [...].,read_csv,,read_csv.md:1

      """
  })
}
