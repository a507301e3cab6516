// These tests check that the deck survives failures, and commands that run at the same time.
import server/scenarios { check_all_or_nothing, check_concurrent, run_command }
import ./machine { update_command, with_edited_notes, with_guesses }

test "whatever fails in an update, the deck is the old one or the new one" with scenarios {
  with_edited_notes(() => check_all_or_nothing(update_command))
}

test "whatever fails as a mark is cleared, the deck is the old one or the new one" with scenarios {
  with_edited_notes(() => {
    expect run_command(update_command).stdout.ends_with("; 1 to relearn\n")
    check_all_or_nothing("relearned 1 --deck deck.json")
  })
}

test "whatever fails in a correction, the deck is the old one or the new one" with scenarios {
  correction = each("split 1 2", "join 3 4")
  with_guesses(() => check_all_or_nothing("{correction} --deck deck.json"))
}

table Concurrent | arguments: Str {
  update         | "update notes --deck deck.json"
  update_part    | "update notes/lab --deck deck.json"
  dry_run        | "update notes --deck deck.json --dry-run"
  relearned      | "relearned 1 --deck deck.json"
  export         | "export --deck deck.json"
}

test "two commands at once act as if one ran after the other" (
  first: Concurrent,
  second: Concurrent,
) with scenarios {
  with_edited_notes(() => check_concurrent(first.arguments, second.arguments))
}

table Rival  | arguments: Str {
  update     | "update notes/lab --deck deck.json"
  relearned  | "relearned 1 2 --deck deck.json"
  split      | "split 1 2 --deck deck.json"
  join       | "join 3 4 --deck deck.json"
  join_other | "join 3 1 --deck deck.json"
  split_one  | "split 2 --deck deck.json"
}

test "a correction and another command at once act as if one ran after the other" (
  first: Rival,
  second: Rival,
) with scenarios {
  set_time_limit(120s)
  with_guesses(() => check_concurrent(first.arguments, second.arguments))
}
