// These tests check that the deck survives failures, and commands that run at the same time.
import server/scenarios { check_all_or_nothing, check_concurrent, run_command }
import ./machine { update_command, with_edited_notes, with_guesses }

test "whatever fails in an update, the deck is the old one or the new one" with scenarios {
  with_edited_notes(() => check_all_or_nothing(update_command))
}

test "whatever fails as a mark is cleared, the deck is the old one or the new one" with scenarios {
  with_edited_notes(() => {
    expect run_command(update_command).stdout.ends_with("; 1 to relearn\n")
    check_all_or_nothing("relearned 1 --deck deck.json")
  })
}

test "whatever fails in a correction, the deck is the old one or the new one" with scenarios {
  correction = each("split 1 2", "join 3 4")
  with_guesses(() => check_all_or_nothing("{correction} --deck deck.json"))
}

table Rival     | arguments: Str {
  update        | "update notes"
  update_part   | "update notes/lab"
  dry_run       | "update notes --dry-run"
  export        | "export"
  relearned_one | "relearned 1"
  relearned     | "relearned 1 2"
  split_one     | "split 2"
  split         | "split 1 2"
  join          | "join 3 4"
  join_other    | "join 3 1"
}

fn check_every_pair(rivals: [Rival]) {
  first = each(rivals)
  second = each(rivals)
  check_concurrent("{first.arguments} --deck deck.json", "{second.arguments} --deck deck.json")
}

test "two commands at once act as if one ran after the other" with scenarios {
  set_time_limit(120s)
  with_edited_notes(() => {
    check_every_pair([:update, :update_part, :dry_run, :export, :relearned_one])
  })
}

test "a correction and another command at once act as if one ran after the other" with scenarios {
  set_time_limit(120s)
  with_guesses(() => {
    check_every_pair([:update_part, :relearned, :split_one, :split, :join, :join_other])
  })
}
