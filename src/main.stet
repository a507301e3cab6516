// The command line: reads the notes and the deck, saves the deck, and prints what changed.
import cli
import io
import printf
import system
import ./cards { Warning }
import ./deck { CantCorrect, Deck, NoSuchCard, NotADeck }
import ./export
import ./notes
import ./report

// Draws study cards from the marks in your notes, and follows each card as the notes change.
data Options { command: Command }

type Command =
  | update(notes: cli.File, Update)  // bring the deck up to date with a folder of notes
  | export(Export)                   // print the cards to study, as CSV
  | relearned(ids: Ids, DeckOption)  // clear the relearning mark from these cards
  // say that each retired card and the active one after it are one
  | join(ids: IdPairs, DeckOption)
  | split(ids: Ids, DeckOption)  // say that these ids went to different cards

data Update {
  deck: cli.File,  // the deck, which is created if it's missing
  dry_run: Bool,   // say what would change, and save nothing
}

data Export {
  deck: cli.File,  // the deck that update wrote
  retired: Bool,   // print the cards that are no longer studied instead
}

data DeckOption {
  deck: cli.File,  // the deck that update wrote
}

type Ids = List<Int> where not it.is_empty(), "name at least one card"

type IdPairs = List<Int>
  where not it.is_empty() and it.size % 2 == 0, "name cards in pairs, as OLD NEW"

Options is cli.Cli { command as "COMMAND" }
Update is cli.Cli { deck as "--deck DECK" }
Export is cli.Cli { deck as "--deck DECK" }
DeckOption is cli.Cli { deck as "--deck DECK" }

data Refused { why: Text }

const exit_failed: u8 = 1
const exit_output_lost: u8 = 3

// The only way that a file is written is `io.update`, which replaces it whole or not at all.
claim never uses files except [files.read, io.update]

fn main() -> u8 {
  options = cli.read<Options>("notecards") catch e { return cli.report(e) }
  output = run(options.command) catch e {
    return report_error(exit_failed, match e {
      io.Error(error) => error.unquoted()
      NotADeck(damage) => "the deck can't be read, and was left as it is: {damage.why}"
      NoSuchCard(card) => "the deck has no card #{card.id}, so nothing was changed"
      CantCorrect(card) => "card #{card.id} {card.obstacle.message}, so nothing was changed"
      Refused(refusal) => refusal.why
    })
  }

  io.write_stdout(output) catch e {
    return report_error(exit_output_lost, "any change was saved, but the output was lost: {e}")
  }

  0
}

// Returns what to print.
fn run(command: Command) -> Text {
  claim if command is :export(_) { io.update never called }

  match command {
    :update(folder, options) => update(folder.path(), options)
    :export(options) => {
      saved = deck.decode(io.read(options.deck.path()))
      if options.retired { export.retired_to_csv(saved) } else { export.to_csv(saved) }
    }
    :relearned(ids, options) => relearned(ids, options.deck.path())
    :join(ids, options) => join(ids, options.deck.path())
    :split(ids, options) => split(ids, options.deck.path())
  }
}

fn update(folder: Path, options: Update) -> Text {
  claim if options.dry_run { io.update never called }

  // What's saved is the deck that this run has just brought up to date.
  claim before Deck.encode(now) { last refresh returned latest and now == latest.deck }

  path = options.deck.path()
  if notes.is_note_name(options.deck.text()) and io.is_within(path, folder) {
    fail Refused { why: "the deck would be read as a note, so give it a name such as deck.json" }
  }

  var outcome = Outcome {}
  if options.dry_run {
    saved: List<u8>? = io.read(path) catch io.Error { reason: :missing, .. } { none }
    outcome = refresh(saved, folder)
  } else {
    // The notes are read during this run's turn, so a slow run can't save over a later one.
    io.update(path, saved => {
      claim before refresh(given, _) { given == saved }
      claim if succeeds { last Deck.encode returned encoded and result == encoded }

      outcome = refresh(saved, folder)
      outcome.deck.encode()
    })
  }

  for warning in outcome.warnings { print_warning(warning) }
  printable(outcome.report)
}

type Outcome { deck: Deck = Deck(), report: List<Text> = [], warnings: List<Warning> = [] }

fn refresh(saved: [u8]?, folder: Path) -> Outcome {
  // It's the saved deck that's updated, so a damaged one is never taken for an empty one.
  claim before Deck.updated(was, found) {
    last notes.draw_cards returned drawn
      and found == drawn.cards
      and if saved is some(contents) {
        deck.decode(contents) == was
      } else {
        was.entries.is_empty()
      }
  }

  claim if succeeds { last Deck.updated returned now and result.deck == now.deck }

  before = if saved is some(contents) { deck.decode(contents) } else { Deck() }
  drawn = notes.draw_cards(folder)
  updated = before.updated(drawn.cards)
  Outcome { report: report.describe(before, updated), deck: updated.deck, warnings: drawn.warnings }
}

fn relearned(ids: [Int], path: Path) -> Text {
  // What's saved is the deck that was read, less the marks that she named.
  claim before Deck.encode(now) {
    last deck.decode returned was and deck.clears_just(ids, was, now)
  }

  change_deck(path, (edit current) => {
    current.mark_relearned(ids)
    []
  })
}

fn join(ids: IdPairs, path: Path) -> Text {
  claim before Deck.encode(now) {
    last deck.decode returned was and deck.studies_the_same(was, now) and deck.keeps_ids(was, now)
  }

  change_deck(path, (edit current) => {
    var lines = List<Text>()
    for at in 0..ids.size by 2 {
      current.join(ids[at], ids[at + 1])
      lines.append(report.describe_join(current, ids[at], ids[at + 1]))
    }

    lines
  })
}

fn split(ids: [Int], path: Path) -> Text {
  claim before Deck.encode(now) {
    last deck.decode returned was and deck.studies_the_same(was, now) and deck.keeps_ids(was, now)
  }

  change_deck(path, (edit current) => {
    var lines = List<Text>()
    for id in ids {
      new_id = current.split(id)
      lines.append(report.describe_split(current, id, new_id))
    }

    lines
  })
}

// Changes a deck that exists, or saves nothing if `change` fails. Returns the lines that `change`
// gives, and then how many cards are still marked.
fn change_deck<E>(path: Path, change: fn(edit Deck) -> List<Text> fails E) -> Text {
  var lines = List<Text>()
  io.update(path, saved => {
    claim before deck.decode(given) { saved == given }
    claim if succeeds { last Deck.encode returned encoded and result == encoded }

    var current = deck.decode(saved else fail io.error(path, :missing))
    lines = change(edit current)
    lines.push("{current.count_to_relearn().with_noun("card", "cards")} left to relearn")
    current.encode()
  })

  printable(lines)
}

fn printable(lines: [Text]) -> Text {
  lines.map(line => "{printf.replace_control_chars(line)}\n").join("")
}

fn print_warning(warning: Warning) {
  line = warning.line.map(number => ":{number}") else ""
  Log.line(with_program_name("{warning.file}{line}: {warning.message}"))
}

fn report_error(exit_code: u8, message: Str) -> u8 {
  io.report(exit_code, with_program_name(message))
}

fn with_program_name(message: Str) -> LogLine { "notecards: {system.unquoted_line(message)}" }
