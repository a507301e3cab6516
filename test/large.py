#!/usr/bin/env python3
# Runs the built program on a lifetime of notes, and checks each card's identity after mass edits.
import json, os, random, shutil, subprocess, time

CARDS, PER_NOTE = 50_000, 50
rng = random.Random(1)
vocabulary = ["".join(rng.choices("etaoinshrdlucmfwyp", k=rng.randint(3, 9))) for _ in range(5000)]


def words(count):
    return " ".join(rng.choices(vocabulary, k=count))


def run(*arguments):
    started = time.time()
    command = [os.environ["PROGRAM"], *arguments, "--deck", "deck.json"]
    output = subprocess.run(command, check=True, capture_output=True, text=True).stdout
    print(f"{arguments[0]}: {time.time() - started:.1f} s")
    return output.splitlines()


# Writes the cards in this order, updates the deck, and checks that cards[i] has the id i + 1.
def update(cards, order, folder, summary):
    shutil.rmtree("notes", ignore_errors=True)
    os.makedirs(f"notes/{folder}")
    for start in range(0, CARDS, PER_NOTE):
        with open(f"notes/{folder}/{start:06}.md", "w") as note:
            note.write(f"# Topic {start}\n")
            for at in order[start:start + PER_NOTE]:
                note.write("- {} :: {}\n".format(*cards[at]))
    last = run("update", "notes")[-1]
    assert last == f"50,000 cards: {summary}", last
    with open("deck.json") as deck:
        entries = json.load(deck)["cards"]
    assert [(e["card"]["question"], e["card"]["answer"]) for e in entries] == cards


cards = [(f"What is {words(7)}?", words(4)) for _ in range(CARDS)]
order = list(range(CARDS))
update(cards, order, "a", "50,000 new, 0 restored, 0 moved, 0 reworded, 0 retired; 0 to relearn")

rng.shuffle(order)
update(cards, order, "b", "0 new, 0 restored, 50,000 moved, 0 reworded, 0 retired; 0 to relearn")

# Every card moves and gets a new question, and every other one gets a new answer too.
rng.shuffle(order)
cards = [(q.replace("What is", "What was"), a + "s" * (at % 2)) for at, (q, a) in enumerate(cards)]
update(cards, order, "c",
       "0 new, 0 restored, 50,000 moved, 50,000 reworded, 0 retired; 25,000 to relearn")

assert len(run("export")) == CARDS + 1
assert run("relearned", "2") == ["24,999 cards left to relearn"]

# Every rewording is split off and then joined again, which leaves the same cards under the same ids.
ids = range(1, CARDS + 1)
assert run("split", *map(str, ids))[-1] == "0 cards left to relearn"
pairs = [str(each) for old in ids for each in (old, old + CARDS)]
assert run("join", *pairs)[-1] == "25,000 cards left to relearn"
assert [row.split(",")[-1] for row in run("export", "--retired")[1:]] == [str(old) for old in ids]
assert run("update", "notes") == [
    "50,000 cards: 0 new, 0 restored, 0 moved, 0 reworded, 0 retired; 25,000 to relearn"]

# In a new deck, every item's two hidden phrases trade places.
os.remove("deck.json")
shutil.rmtree("notes")
os.makedirs("notes")
items = [(words(4), words(2), words(3), words(2)) for _ in range(CARDS // 2)]
for _ in range(2):
    with open("notes/all.md", "w") as note:
        note.writelines("- %s {{%s}} %s {{%s}}\n" % item for item in items)
    last = run("update", "notes")[-1]
    items = [(start, second, middle, first) for start, first, middle, second in items]
assert last.endswith("50,000 reworded, 0 retired; 50,000 to relearn"), last

# That note has no top heading, so a title becomes every card's context, and changes nothing else.
with open("notes/all.md", "r+") as note:
    body = note.read()
    note.seek(0)
    note.write(f"---\ntitle: Reading 2019\n---\n{body}")
assert run("update", "notes") == [
    "50,000 cards: 0 new, 0 restored, 0 moved, 0 reworded, 0 retired; 50,000 to relearn"]
assert {row.split(",")[1] for row in run("export")[1:]} == {"Reading 2019"}


# Each note asks one question of many drugs, in a table under each. Neighbors then trade answers.
def write_doses(top, ending, traded):
    for start in range(0, CARDS, PER_NOTE):
        with open(f"notes/{start:06}.md", "w") as note:
            note.write(f"# {top}\n")
            for at in range(start, start + PER_NOTE):
                dose = "{{%d mg}}" % (at ^ traded)
                note.write(f"## Drug {at}\nWhat | How much\n--- | ---\nDose | {dose}{ending}\n")


for top, ending, changes in [("Stimulants", "", "50,000 moved, 0 reworded"),
                             ("Drugs", ".", "0 moved, 50,000 reworded")]:
    os.remove("deck.json")
    shutil.rmtree("notes")
    os.makedirs("notes")
    write_doses("Drugs", "", traded=0)
    run("update", "notes")
    write_doses(top, ending, traded=1)
    last = run("update", "notes")[-1]
    assert last == f"50,000 cards: 0 new, 0 restored, {changes}, 0 retired; 50,000 to relearn", last
