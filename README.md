# notecards

notecards makes study cards from the questions, definitions and hidden phrases that you mark in your
Markdown notes. Each card keeps its id when you reword it or move it to another file, so your
flashcard program keeps its study history. If you change an answer, the card is marked for relearning.
Your notes are only read, and they need no identifiers.

## Getting started

Run `stet build`, and copy tmp/main to a folder on your PATH as `notecards`. There are three ways to
mark a card:

| Write | To get |
|-|-|
| `question :: answer` | one card |
| `term ::: definition` | a card in each direction |
| `a {{hidden phrase}} in a sentence` | a card for each phrase |

In an empty folder, write a note and make a deck from it:

    mkdir notes
    cat > notes/cells.md <<'END'
    # Cells
    ## Mitochondria
    - Which organelle makes ATP? :: Mitochondria
    - The {{Krebs cycle}} runs in the matrix.
    END
    notecards update notes --deck deck.json

```
new #1 cells.md:3: Which organelle makes ATP?
new #2 cells.md:4: The [...] runs in the matrix.
2 cards: 2 new, 0 restored, 0 moved, 0 reworded, 0 retired; 0 to relearn
```

Now move both cards to another note, change an answer, and update the deck again:

    sed 's/Krebs/citric acid/' notes/cells.md > notes/energy.md
    rm notes/cells.md
    notecards update notes --deck deck.json

```
moved #1 energy.md:3: Which organelle makes ATP?
  from: cells.md > Cells > Mitochondria
  to: energy.md > Cells > Mitochondria
moved, reworded #2 energy.md:4: The [...] runs in the matrix.
  from: cells.md > Cells > Mitochondria
  to: energy.md > Cells > Mitochondria
  old answer: Krebs cycle
  relearn: citric acid cycle
2 cards: 0 new, 0 restored, 2 moved, 1 reworded, 0 retired; 1 to relearn
```

Add `--dry-run` to see that report without saving. A card that you delete is retired, and it's restored
with its old id if you put it back.

To study, export the cards and import them into a flashcard program, with `id` as the key. The headings
and list items above a card are its context, less any words that would give its answer away.

    notecards export --deck deck.json

```
id,context,question,answer,relearn,source
1,Cells,Which organelle makes ATP?,Mitochondria,,energy.md:3
2,Cells > Mitochondria,The [...] runs in the matrix.,citric acid cycle,relearn,energy.md:4
```

A relearning mark stays until you clear it:

    notecards relearned 2 --deck deck.json

```
0 cards left to relearn
```

Keep deck.json, since it's the only record of the ids.

## What's proved, and what's only tested

A rule that's proved holds for every input. One that's tested has only been tried on examples and on
generated cases. The proofs begin once the cards have been read from your notes, so if a card is
misread, these rules hold for it as it was read.

**These rules are proved of every update:**
- The cards to study are just the ones that were read, each as many times as it was read.
- No two cards have the same id, and no id ever leaves the deck.
- A card whose question and answer haven't changed keeps its id wherever it moves, if no other card in
  the notes, before or after, has the same two.
- An active card's id only goes to a card with the same question, to one in the same place whose
  question the program finds to be only tidied, or to one that it scores as alike.
- A retired card is kept as it was, and its id only goes to a card with the same question and answer.
- If the answer under an id changes, it's marked for relearning. So is a hidden phrase that the program
  finds to fill another blank.
- No mark is cleared. A new card gets no mark, and nor does an active one that has kept its wording and
  its place.

**These are proved of the other commands, and of saving:**
- A join or a split gives its ids the cards and marks that "Correcting a wrong guess" describes, and
  changes no other id. The cards that you study stay the same, and an id that's given up is never
  active again. It's refused just when an id can't be used, and then it changes nothing.
- A reworded card's old wording and mark are kept for `split`. If your notes haven't changed since a
  join or a split, the next update keeps the ids and marks that it gave, for cards that have no copies.
- `update` only saves the deck that it read, brought up to date, and `relearned` only saves the deck
  that it read, less the marks that you named. `join` and `split` only save a deck with the same cards
  to study. `export` and `--dry-run` save nothing.
- Any deck reads back just as it was saved.

**One rule is checked at every update:** a card's context doesn't contain its answer, or its answer's
core. It's proved that no card is made without passing that check.

**Everything else is only tested.** That includes:
- Reading the notes, which means finding each mark, its wording, its parents, its note's name and any
  warning, and that a note's title changes no card's id, mark, place or wording.
- Guessing which card is which. A tidied, reworded or restored card should get its own id, copies
  should be told apart, and an unrelated card should take nobody's id.
- Noticing that two answers or two hidden phrases have been swapped, and marking both cards.
- Finding an answer's core, seeing through Markdown and other spellings of it, and keeping the rest of
  the context.
- That `join` and `split` save the ids and marks that you asked for.
- That a change reaches the disk, that a refused command saves nothing, and that the deck survives a
  crash, a full disk or two runs at once.
- All that's printed, in the report, the CSV tables and the errors.

## Correcting a wrong guess

An update has to guess whether a card was reworded or replaced. A card that has changed a lot is
reported as one retired and one new, and a very similar card that replaces another takes over its id.
Here the second update gets both cards wrong:

    mkdir lab
    cat > lab/drugs.md <<'END'
    - Half-life of caffeine? :: 5 hours
    - Which drug blocks NMDA receptors? :: Ketamine
    END
    notecards update lab --deck lab.json > /dev/null
    cat > lab/drugs.md <<'END'
    - Half-life of nicotine? :: 2 hours
    - Name an NMDA antagonist :: Ketamine
    END
    notecards update lab --deck lab.json

```
reworded #1 drugs.md:1: Half-life of nicotine?
  old question: Half-life of caffeine?
  old answer: 5 hours
  relearn: 2 hours
retired #2 drugs.md:2: Which drug blocks NMDA receptors?
new #3 drugs.md:2: Name an NMDA antagonist
2 cards: 1 new, 0 restored, 0 moved, 1 reworded, 1 retired; 1 to relearn
```

**`join OLD NEW`** says that a retired card and an active one are the same card. OLD takes NEW's card,
and is marked for relearning if either was marked or their answers differ. NEW is given up for good.

    notecards join 2 3 --deck lab.json

```
joined #3 into #2 drugs.md:2: Name an NMDA antagonist
1 card left to relearn
```

**`split ID`** says that an active id went to a different card, and undoes its latest rewording or
join. The id is retired with the card and the mark that it had just before, so it can be restored or
joined. The card in your notes gets a new id, with no mark.

    notecards split 1 --deck lab.json

```
retired #1 drugs.md:1: Half-life of caffeine?
new #4 drugs.md:1: Half-life of nicotine?
0 cards left to relearn
```

Only an id's latest rewording or join can be split, and only once. So split a wrong guess before you
edit that card again, which for a hidden phrase means any of its paragraph.

You can give several pairs to `join`, or several ids to `split`. They're taken from left to right, and
if any id can't be used, nothing changes. To find old ids, list the cards that you no longer study. For
an id that was given up, `joined` says where it went.

    notecards export --retired --deck lab.json

```
id,question,answer,source,joined
1,Half-life of caffeine?,5 hours,drugs.md:1,
3,Name an NMDA antagonist,Ketamine,drugs.md:2,2
```

## Known faults

None of these gets a warning.

| Fault | Way around it |
|-|-|
| An item's card ends at a blank line or at fenced code. | Keep the card in the item's first paragraph, with any code in backticks. |
| A comment that begins a line and wraps cuts its card short. | Keep the comment on one line, or begin it after some text. |
| A comment on a line of its own runs a numbered list below it into one paragraph, and becomes a heading above `---`. | Leave a blank line below the comment. |
| A quotation between numbered items runs the rest of the list into one paragraph. | Leave a blank line below the quotation. |
| A `---` just below a quotation, or an item's second paragraph, makes that a heading. | Leave a blank line above the `---`. |
| A wrapped line that begins and ends with a bar is cut from its card. | Wrap the card at another word. |
| A definition is lost if its `:::` is on a line of its own. | Put the `:::` on the term's line. |
| `# x` in indented code becomes a heading. | Fence the code. |
| A short answer can hide a note's name, as "20" does "smith2019". | Write a longer answer, such as "20 people", or name the note smith_2019.md, which keeps "smith". |
| A card that you delete and put back can return with another id and without its mark, if an older retired id has the same wording. | Run `join` with the right id, and then the one that it got. |
| Only 50 copies of a card keep their ids if you edit their question and also move them or rename their heading. | Update between the two changes. |
| Copies of a card in notes that are renamed together may trade ids and marks. | Rename one note at a time, and update after each. |

## Fine points

### Writing cards

A card is made from a whole paragraph or heading, or from a list item's first paragraph, however its
lines are wrapped. So leave a blank line between a card and other prose. Lines with colons may follow
each other, as in a glossary, so a line with a hidden phrase is also read apart from a line with colons.
The colons need space on both sides. Nothing in `` `code` ``, fenced code, `$math$`, `<!-- comments -->`
or front matter is a mark, and nor is `\::` or `\{{`.

**Each row of a table is read alone,** with or without its outer bars. A heading or a list item ends the
table, unless its marker is a whole cell, as in `- | none`.

**Write `\$` for a dollar sign,** since two of them may make math of what's between. A mark that's lost
in this way usually gets a warning, but the one in `US$? It's {{cheap}} at 5$` doesn't.

**Front matter can't begin with a blank line.** If deleting a title would leave one just below the first
`---`, delete that too. Otherwise the rest is read as part of the note, and may become a heading that
moves the cards below it.

### Context

A word of the context is masked if it has the answer in it, or the answer's *core*. That's the answer
without a first "the", "a" or "an", and without any `[@citations]`, `#hashtags` and `(remarks)` at its
end. So `The hippocampus [@okeefe1971].` masks "Hippocampus", and "a cell" even masks "Excellent". The
masking sees through common Markdown, simple TeX, case, accents, quotes, hyphens and underscores. Other
near matches may still show, such as "Hippocampus" for "hippocampi".

If a card is under no level-1 heading, its context begins with its note's name, which is masked as a
heading is. The name is the `title:` in the note's front matter, or else comes from its file, so the
cards in papers/smith_2019.md get "smith 2019".

### Swaps that may go unmarked

**Swapped phrases.** A paragraph's or item's hidden phrases are numbered in the order written, and a
repeated one counts only the first time. A phrase's card is marked if its question has changed, its
paragraph has as many phrases as before, and its number is different. So a sentence that you only turn
around is marked too. A swap isn't marked if you add or remove a phrase in the same update, or if it
only moves a phrase's later repeat. Nor can a phrase that's just `[...]` be numbered reliably.

**Swapped answers, with tidied questions.** A question is *tidied* if it changes only in case, spacing
or punctuation. If it stays in its place, it keeps its id as an unchanged one does, so two answers that
you swap meanwhile are both marked. An id still follows a unique question and answer that turn up
unchanged somewhere else, and the card that it leaves behind may come out as new. A swap may go unmarked
if, in the same update, you:
- change the questions' words, accents or symbols
- both tidy the questions and move them, which renaming their note or a heading above them does
- tidy two questions in one place that differ only in case, spacing or punctuation, such as `C` and `C#`.

**Traded answers, under a renamed heading.** If two cards with the same question trade answers, each id
follows its answer. Both are marked, even if you rename, add or remove a heading above both. A card may
go unmarked if, in the same update, you:
- change the questions' words
- rename the heading or item that tells the two apart, or one below that
- rename, add or remove the heading that the card is directly under
- do so to a higher heading, if the card's headings and items below that are all among the innermost of
  another card with its question, as those of Drugs > Dose are of Drugs > Oral > Dose
- rename the note as well as the heading.

**A fix that looks just like a move or a restored card.** If one heading has `{{A}} inhibits {{B}}` and
another has `{{B}} inhibits {{A}}`, swapping both only moves their cards. If the two sentences differ
very slightly, it may pass for rewording each into the other. And if a swap brings back the wording of
retired cards, they're restored as they were.

### The deck and the command

Don't cut cards from the end of the deck by hand. Nothing can notice it, so the next new cards get their
ids. Delete a card from your notes instead, which retires it.

A rewording that was saved by a version without `split` can't be undone, and that version can't read a
deck once this one has saved a rewording or a join in it.

The exit code is 1 if the notes or the deck can't be read or saved or an id can't be used, 2 for a wrong
command line, and 3 if the output was lost. The runtime keeps the program from changing any file but the
deck. An update of 50,000 cards takes about a second, or ten if every one has been reworded.
