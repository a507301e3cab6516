// Says what an update did to the deck.
import ./cards { Place }
import ./deck { Deck, Entry }

type Change = new | restored | moved | reworded | retired

// Lists each card that changed, by its id, and ends with the totals.
pub fn describe(before: Deck, after: Deck) -> List<Text> {
  var lines = List<Text>(), all_changes = List<Change>()
  for at, entry in after.entries {
    was = before.entries.get(at)
    changed = if was is some(earlier) { changes(earlier, entry) } else { [Change.new] }
    if changed.is_empty() { continue }

    card = entry.card
    labels = changed.map(change => change.name).join(", ")
    lines.push("{labels} #{entry.id} {card.place.file}:{card.line}: {card.question}")
    if was is some(earlier) and not entry.retired { lines.append(details(earlier, entry)) }
    all_changes.extend(changed)
  }

  totals = Change.all.map(change => {
    "{all_changes.count(each => each == change).with_commas()} {change.name}"
  })

  active = after.entries.count(entry => not entry.retired)
  to_relearn = after.count_to_relearn().with_commas()
  lines.push("{active.with_noun("card", "cards")}: {totals.join(", ")}; {to_relearn} to relearn")
  lines
}

// A card hasn't moved just because its line number has.
fn changes(was: Entry, now: Entry) -> List<Change> {
  Change.all.filter(change => match change {
    :new => false
    :restored => was.retired and not now.retired
    :moved => was.card.place != now.card.place
    :reworded => was.card.question != now.card.question or was.card.answer != now.card.answer
    :retired => now.retired and not was.retired
  })
}

fn details(was: Entry, now: Entry) -> List<Text> {
  var lines = List<Text>()
  if was.card.place != now.card.place {
    lines.push("  from: {path(was.card.place)}")
    lines.push("  to: {path(now.card.place)}")
  }

  if was.card.question != now.card.question { lines.push("  old question: {was.card.question}") }
  if was.card.answer != now.card.answer {
    lines.push("  old answer: {was.card.answer}")
    lines.push("  relearn: {now.card.answer}")
  } else if now.relearn and not was.relearn {
    lines.push("  relearn: {now.card.answer} (the same question had another answer)")
  }

  lines
}

fn path(place: Place) -> Text { ([place.file] + place.parents).join(" > ") }
