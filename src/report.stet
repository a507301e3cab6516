// Says what an update did to the deck.
import ./cards { Place }
import ./deck { Deck, Entry }
import ./prompts { Prompt }

type Change = new | restored | moved | reworded | retired

// Lists each card that changed, by its id, and ends with the totals.
pub fn describe(before: Deck, after: Deck) -> List<Text> {
  var lines = List<Text>(), all_changes = List<Change>()
  outdated = outdated_if_needed(before, after)
  for at, entry in after.entries {
    was = before.entries.get(at)
    changed = if was is some(earlier) { changes(earlier, entry) } else { [Change.new] }
    if changed.is_empty() { continue }

    lines.push(headline(changed.map(change => change.name).join(", "), entry))
    if was is some(earlier) and not entry.retired {
      lines.append(details(earlier, entry, outdated))
    }

    all_changes.extend(changed)
  }

  totals = Change.all.map(change => {
    "{all_changes.count(each => each == change).with_commas()} {change.name}"
  })

  active = after.entries.count(entry => not entry.retired)
  to_relearn = after.count_to_relearn().with_commas()
  lines.push("{active.with_noun("card", "cards")}: {totals.join(", ")}; {to_relearn} to relearn")
  lines
}

// Takes the deck as the join has just left it.
pub fn describe_join(deck: Deck, old_id: Int, new_id: Int) -> List<Text> {
  entry = deck.entries[old_id - 1]
  var lines: List<Text> = [headline("joined #{new_id} into", entry)]
  if entry.relearn { lines.push("  relearn: {entry.card.answer}") }
  lines
}

// Takes the deck as the split has just left it.
pub fn describe_split(deck: Deck, id: Int, new_id: Int) -> List<Text> {
  [
    headline(Change.retired.name, deck.entries[id - 1]),
    headline(Change.new.name, deck.entries[new_id - 1]),
  ]
}

fn headline(label: Str, entry: Entry) -> Text {
  card = entry.card
  "{label} #{entry.id} {card.place.file}:{card.line}: {card.question}"
}

// A card hasn't moved just because its line number has.
fn changes(was: Entry, now: Entry) -> List<Change> {
  Change.all.filter(change => match change {
    :new => false
    :restored => was.retired and not now.retired
    :moved => was.card.place != now.card.place
    :reworded => was.card.question != now.card.question or was.card.answer != now.card.answer
    :retired => now.retired and not was.retired
  })
}

// Says that a card has just been marked, though its own answer is the same.
fn needs_reason(was: Entry, now: Entry) -> Bool {
  now.relearn and not was.relearn and now.card.answer == was.card.answer
}

// Finding the outdated prompts takes a pass over every card, and few reports need them.
fn outdated_if_needed(before: Deck, after: Deck) -> Set<Prompt> {
  if not before.entries.any(was => needs_reason(was, after.entries[was.id - 1])) { return Set() }
  prompts.outdated(before.entries, after.active_cards())
}

fn details(was: Entry, now: Entry, outdated: Set<Prompt>) -> List<Text> {
  var lines = List<Text>()
  if was.card.place != now.card.place {
    lines.push("  from: {path(was.card.place)}")
    lines.push("  to: {path(now.card.place)}")
  }

  if was.card.question != now.card.question { lines.push("  old question: {was.card.question}") }
  if was.card.answer != now.card.answer {
    lines.push("  old answer: {was.card.answer}")
    lines.push("  relearn: {now.card.answer}")
  } else if needs_reason(was, now) {
    reason = if prompts.replaces_an_answer(was, now.card, outdated) {
      "the same question had another answer"
    } else {
      "it fills another blank now"
    }

    lines.push("  relearn: {now.card.answer} ({reason})")
  }

  lines
}

fn path(place: Place) -> Text { ([place.file] + place.parents).join(" > ") }
