#!/usr/bin/env python3
# Runs the built program on a lifetime of notes. Each trial has its own folder, notes and deck.
import json, os, random, shutil, subprocess, time

CARDS, PER_NOTE = 50_000, 50


class Words:
    """Makes up text, which is the same in every run."""

    def __init__(self):
        self.rng = random.Random(1)
        self.vocabulary = ["".join(self.rng.choices("etaoinshrdlucmfwyp", k=self.rng.randint(3, 9)))
                           for _ in range(5000)]

    def __call__(self, count):
        return " ".join(self.rng.choices(self.vocabulary, k=count))


def run(*arguments):
    started = time.time()
    command = [os.environ["PROGRAM"], *arguments, "--deck", "deck.json"]
    output = subprocess.run(command, check=True, capture_output=True, text=True).stdout
    print(f"  {arguments[0]}: {time.time() - started:.2f} s")
    return output.splitlines()


def update(notes, new=0, moved=0, reworded=0, to_relearn=0):
    """Replaces the notes with these texts by path, updates the deck, and checks the totals."""
    shutil.rmtree("notes", ignore_errors=True)
    for path, text in notes.items():
        os.makedirs(os.path.dirname(f"notes/{path}"), exist_ok=True)
        with open(f"notes/{path}", "w") as note:
            note.write(text)
    report = run("update", "notes")
    assert report[-1] == (f"{CARDS:,} cards: {new:,} new, 0 restored, {moved:,} moved, "
                          f"{reworded:,} reworded, 0 retired; {to_relearn:,} to relearn"), report[-1]
    if not (new or moved or reworded):
        assert len(report) == 1, report[0]


def expect_ids_in_order(cards):
    with open("deck.json") as deck:
        entries = json.load(deck)["cards"]
    assert [(e["card"]["question"], e["card"]["answer"]) for e in entries] == cards


def questions(words):
    return [(f"What is {words(7)}?", words(4)) for _ in range(CARDS)]


def edited(cards):
    """Every card gets a new question, and every other one gets a new answer too."""
    return [(q.replace("What is", "What was"), a + "s" * (at % 2)) for at, (q, a) in enumerate(cards)]


def topics(folder, cards):
    return {f"{folder}/{start:06}.md":
            f"# Topic {start}\n" + "".join(f"- {q} :: {a}\n" for q, a in cards[start:start + PER_NOTE])
            for start in range(0, CARDS, PER_NOTE)}


def phrases(items):
    return "".join("- %s {{%s}} %s {{%s}}\n" % item for item in items)


def doses(top, ending="", traded=0):
    """Each note asks one question of many drugs, in a table under each. Neighbors may trade answers."""
    def section(at):
        dose = "{{%d mg}}" % (at ^ traded)
        return f"## Drug {at}\nWhat | How much\n--- | ---\nDose | {dose}{ending}\n"

    return {f"{start:06}.md": f"# {top}\n" + "".join(map(section, range(start, start + PER_NOTE)))
            for start in range(0, CARDS, PER_NOTE)}


def cards_keep_their_ids_through_mass_moves_and_edits():
    words = Words()
    cards = questions(words)
    update(topics("a", cards), new=CARDS)
    expect_ids_in_order(cards)

    update(topics("b", words.rng.sample(cards, CARDS)), moved=CARDS)
    expect_ids_in_order(cards)

    cards = edited(cards)
    update(topics("c", words.rng.sample(cards, CARDS)), moved=CARDS, reworded=CARDS, to_relearn=25_000)
    expect_ids_in_order(cards)
    assert len(run("export")) == CARDS + 1


def every_rewording_is_split_off_and_joined_again():
    words = Words()
    cards = questions(words)
    update(topics("a", cards), new=CARDS)
    notes = topics("b", words.rng.sample(edited(cards), CARDS))
    update(notes, moved=CARDS, reworded=CARDS, to_relearn=25_000)
    assert run("relearned", "2") == ["24,999 cards left to relearn"]

    ids = range(1, CARDS + 1)
    assert run("split", *map(str, ids))[-1] == "0 cards left to relearn"
    pairs = [str(each) for old in ids for each in (old, old + CARDS)]
    assert run("join", *pairs)[-1] == "25,000 cards left to relearn"
    assert [row.split(",")[-1] for row in run("export", "--retired")[1:]] == [str(old) for old in ids]
    update(notes, to_relearn=25_000)


def swapped_phrases_are_marked_and_stay_so_under_a_new_title():
    words = Words()
    items = [(words(4), words(2), words(3), words(2)) for _ in range(CARDS // 2)]
    update({"all.md": phrases(items)}, new=CARDS)
    note = phrases((start, second, middle, first) for start, first, middle, second in items)
    update({"all.md": note}, reworded=CARDS, to_relearn=CARDS)

    # The note has no top heading, so a title becomes every card's context, and changes nothing else.
    update({"all.md": f"---\ntitle: Reading 2019\n---\n{note}"}, to_relearn=CARDS)
    assert {row.split(",")[1] for row in run("export")[1:]} == {"Reading 2019"}


def answers_traded_under_a_renamed_heading_are_marked():
    update(doses("Drugs"), new=CARDS)
    update(doses("Stimulants", traded=1), moved=CARDS, to_relearn=CARDS)


def answers_swapped_while_their_questions_are_tidied_are_marked():
    update(doses("Drugs"), new=CARDS)
    update(doses("Drugs", ending=".", traded=1), reworded=CARDS, to_relearn=CARDS)


for trial in [
    cards_keep_their_ids_through_mass_moves_and_edits,
    every_rewording_is_split_off_and_joined_again,
    swapped_phrases_are_marked_and_stay_so_under_a_new_title,
    answers_traded_under_a_renamed_heading_are_marked,
    answers_swapped_while_their_questions_are_tidied_are_marked,
]:
    print(trial.__name__, flush=True)
    os.mkdir(trial.__name__)
    os.chdir(trial.__name__)
    trial()
    os.chdir("..")
    shutil.rmtree(trial.__name__)
