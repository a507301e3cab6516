// These tests run join and split through the real main.
import printf
import server/scenarios { CommandResult, read_file, run_command, write_file }
import ../samples { cards_in }
import ./machine { failure, first_version_deck, output_of, update_command }
import ./machine { with_guesses, with_no_files }

test "ids are split from left to right" with scenarios {
  with_guesses(() => {
    stdout = """
      retired #2 cells.md:2: q
      new #5 cells.md:3: q
      retired #1 cells.md:1: p
      new #6 cells.md:2: p
      0 cards left to relearn

      """
    expect run_command("split 2 1 --deck deck.json") == CommandResult { stdout }
    expect run_command(update_command).stdout
      == "3 cards: 0 new, 0 restored, 0 moved, 0 reworded, 0 retired; 0 to relearn\n"
  })
}

test "pairs are joined from left to right, each in the deck that the one before has left"
    with scenarios {
  with_guesses(() => {
    expect run_command("split 1 --deck deck.json").exit_code == 0
    result = run_command("join 3 4 1 3 --deck deck.json")
    expect result.exit_code == 0 and not result.stdout.contains("\u{1b}")
    question = printf.replace_control_chars("s\u{1b}")
    expect result.stdout.lines() == [
      "joined #4 into #3 cells.md:1: {question}",
      "  relearn: 4",
      "joined #3 into #1 cells.md:1: {question}",
      "  relearn: 4",
      "2 cards left to relearn",
    ]
  })
}

table Mistaken   | arguments: Str | reason: Str {
  join_unknown   | "join 3 9"     | "the deck has no card #9"
  join_backward  | "join 4 3"     | "card #4 isn't retired"
  join_itself    | "join 3 3"     | "card #3 is retired"
  join_twice     | "join 3 4 3 1" | "card #3 isn't retired"
  join_given_up  | "join 3 4 4 1" | "card #4 was given up in a join"
  split_unknown  | "split 1 9"    | "the deck has no card #9"
  split_retired  | "split 1 3 9"  | "card #3 is retired"
  split_twice    | "split 1 1"    | "card #1 is retired"
  split_new      | "split 4"      | "card #4 has no rewording or join to undo"
  split_just_new | "split 1 5"    | "card #5 has no rewording or join to undo"
}

test "if any id can't be corrected, nothing is changed or printed" with scenarios {
  mistaken = each(Mistaken.all)
  with_guesses(() => {
    saved = read_file("deck.json")
    expect run_command("{mistaken.arguments} --deck deck.json")
      == failure("{mistaken.reason}, so nothing was changed")
    expect read_file("deck.json") == saved
  })
}

test "a correction needs its ids and a deck" with scenarios {
  with_guesses(() => {
    for wrong in ["split", "join", "join 3", "join 3 4 1", "join 3 x"] {
      expect run_command("{wrong} --deck deck.json").exit_code == 2
    }

    expect run_command("{each("split 1", "join 3 4")} --deck none.json")
      == failure("none.json: no such file or folder")
    expect read_file("none.json") is none
  })
}

// Its deck was saved before there were corrections.
test "wrong guesses of both kinds are corrected, and stay so" with scenarios {
  drugs = "# Drugs\n- Half-life of caffeine? :: 5 hours\n"
    + "- Which drug blocks NMDA receptors? :: Ketamine"
  methods = "# Methods\n- Sample size? :: 24\n- Power is \{\{1 - beta}}."
  saved = first_version_deck(cards_in("drugs.md", drugs) + cards_in("methods.md", methods))
  with_no_files(() => {
    write_file("deck.json", saved)
    write_file(
      "notes/drugs.md",
      """
        # Drugs
        - Half-life of nicotine? :: 2 hours
        - Name an NMDA antagonist :: Ketamine

        """,
    )
    write_file(
      "notes/methods.md",
      """
        # Methods
        - Power is \{\{1 - beta}}.
        ## Design
        - We tested \{\{26}} people, all adults.

        """,
    )
    expect output_of("update notes") == """
      reworded #1 drugs.md:2: Half-life of nicotine?
        old question: Half-life of caffeine?
        old answer: 5 hours
        relearn: 2 hours
      retired #2 drugs.md:3: Which drug blocks NMDA receptors?
      retired #3 methods.md:2: Sample size?
      new #5 drugs.md:3: Name an NMDA antagonist
      new #6 methods.md:4: We tested [...] people, all adults.
      4 cards: 2 new, 0 restored, 0 moved, 1 reworded, 2 retired; 1 to relearn

      """

    expect output_of("join 2 5 3 6") == """
      joined #5 into #2 drugs.md:3: Name an NMDA antagonist
      joined #6 into #3 methods.md:4: We tested [...] people, all adults.
        relearn: 26
      2 cards left to relearn

      """

    expect run_command("split 1 4 --deck deck.json")
      == failure("card #4 has no rewording or join to undo, so nothing was changed")

    expect output_of("split 1") == """
      retired #1 drugs.md:2: Half-life of caffeine?
      new #7 drugs.md:2: Half-life of nicotine?
      1 card left to relearn

      """

    expect output_of("update notes") == """
      4 cards: 0 new, 0 restored, 0 moved, 0 reworded, 0 retired; 1 to relearn

      """

    expect output_of("export --retired") == """
      id,question,answer,source,joined
      1,Half-life of caffeine?,5 hours,drugs.md:2,
      5,Name an NMDA antagonist,Ketamine,drugs.md:3,2
      6,"We tested [...] people, all adults.",26,methods.md:4,3

      """

    write_file(
      "notes/drugs.md",
      """
        # Drugs
        - Half-life of nicotine? :: 2 hours
        - Name an NMDA antagonist :: Ketamine
        - Half-life of caffeine? :: 5 hours

        """,
    )
    write_file("notes/exam.md", "# Exam\n- Name an NMDA antagonist :: Ketamine\n")
    expect output_of("update notes") == """
      restored #1 drugs.md:4: Half-life of caffeine?
      new #8 exam.md:2: Name an NMDA antagonist
      6 cards: 1 new, 1 restored, 0 moved, 0 reworded, 0 retired; 1 to relearn

      """

    expect output_of("export") == """
      id,context,question,answer,relearn,source
      1,Drugs,Half-life of caffeine?,5 hours,,drugs.md:4
      2,Drugs,Name an NMDA antagonist,Ketamine,,drugs.md:3
      3,Methods > Design,"We tested [...] people, all adults.",26,relearn,methods.md:4
      4,Methods,Power is [...].,1 - beta,,methods.md:2
      7,Drugs,Half-life of nicotine?,2 hours,,drugs.md:2
      8,Exam,Name an NMDA antagonist,Ketamine,,exam.md:2

      """
  })
}
