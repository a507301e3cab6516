// Says what an update did to the deck.
import ./cards { Place }
import ./deck { Deck, Entry, Updated }
import ./relearning { Reason }

type Change = new | restored | moved | reworded | retired

// Lists each card that changed, by its id, and ends with the totals.
pub fn describe(before: Deck, updated: Updated) -> List<Text> {
  after = updated.deck
  var lines = List<Text>(), all_changes = List<Change>()
  for at, entry in after.entries {
    was = before.entries.get(at)
    changed = if was is some(earlier) { changes(earlier, entry) } else { [Change.new] }
    if changed.is_empty() { continue }

    lines.push(headline(changed.map(change => change.name).join(", "), entry))
    if was is some(earlier) and not entry.retired {
      lines.append(details(earlier, entry, updated.reasons[at]))
    }

    all_changes.extend(changed)
  }

  totals = Change.all.map(change => {
    "{all_changes.count(each => each == change).with_commas()} {change.name}"
  })

  active = after.entries.count(entry => not entry.retired)
  to_relearn = after.count_to_relearn().with_commas()
  lines.push("{active.with_noun("card", "cards")}: {totals.join(", ")}; {to_relearn} to relearn")
  lines
}

// Takes the deck as the join has just left it.
pub fn describe_join(deck: Deck, old_id: Int, new_id: Int) -> List<Text> {
  entry = deck.entries[old_id - 1]
  var lines: List<Text> = [headline("joined #{new_id} into", entry)]
  if entry.relearn { lines.push("  relearn: {entry.card.answer}") }
  lines
}

// Takes the deck as the split has just left it.
pub fn describe_split(deck: Deck, id: Int, new_id: Int) -> List<Text> {
  [
    headline(Change.retired.name, deck.entries[id - 1]),
    headline(Change.new.name, deck.entries[new_id - 1]),
  ]
}

fn headline(label: Str, entry: Entry) -> Text {
  card = entry.card
  "{label} #{entry.id} {card.place.file}:{card.line}: {card.question}"
}

// A card hasn't moved just because its line number has.
fn changes(was: Entry, now: Entry) -> List<Change> {
  Change.all.filter(change => match change {
    :new => false
    :restored => was.retired and not now.retired
    :moved => was.card.place != now.card.place
    :reworded => now.card.rewords(was.card)
    :retired => now.retired and not was.retired
  })
}

fn details(was: Entry, now: Entry, reason: Reason?) -> List<Text> {
  var lines = List<Text>()
  if was.card.place != now.card.place {
    lines.push("  from: {path(was.card.place)}")
    lines.push("  to: {path(now.card.place)}")
  }

  if was.card.question != now.card.question { lines.push("  old question: {was.card.question}") }
  if reason is some(why) { lines.append(relearning_lines(was, now.card.answer, why)) }
  lines
}

// A new answer is always shown. The other reasons are only given for a new mark.
fn relearning_lines(was: Entry, answer: Str, reason: Reason) -> List<Text> {
  match reason {
    :new_answer => ["  old answer: {was.card.answer}", "  relearn: {answer}"]
    _ if was.relearn => []
    :question_had_another_answer => ["  relearn: {answer} (the same question had another answer)"]
    :fills_another_blank => ["  relearn: {answer} (it fills another blank now)"]
  }
}

fn path(place: Place) -> Text { ([place.file] + place.parents).join(" > ") }
