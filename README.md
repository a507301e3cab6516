# notecards

Draws study cards from marks in your Markdown notes, and keeps each card's identity as you reword it
or move it between files. Your notes are only read, and need no identifiers.

To build it, run `stet build`, and copy tmp/main to a folder on your PATH as `notecards`.

## Marking cards

| Write | To get |
|-|-|
| `question :: answer` | one card |
| `term ::: definition` | a card in each direction |
| `a {{hidden phrase}} in a sentence` | a card for each phrase |

A card is made from a whole paragraph, list item or heading, however its lines are wrapped, so leave
a blank line between a card and other prose. Lines with colons may follow each other, as in a
glossary, so a line with a hidden phrase is also read apart from a line with colons. The colons need
space on both sides. Nothing in `` `code` ``, fenced code, `$math$`, `<!-- comments -->` or front
matter is a mark, and nor is `\::` or `\{{`.

Each row of a table is read alone. A table is a line with a bar, a row of dashes and bars just below it,
and the lines with a bar that follow, with or without their outer bars. A heading or a list item ends it,
unless its marker is a whole cell, as in `- | none`.

The headings and list items above a card become its context, less any words that show its answer
or its answer's core, as "Hippocampus" does for `The hippocampus [@okeefe1971].` An underscore between
two words also counts as a space, so `read_csv` masks "read csv", and "Krebs cycle" masks "Krebs_cycle".

## Using it

    mkdir notes
    cat > notes/cells.md <<'END'
    # Cells
    ## Mitochondria
    - Which organelle makes ATP? :: Mitochondria
    - The {{Krebs cycle}} runs in the matrix.
    END
    notecards update notes --deck deck.json

That makes a deck of two cards. Now move them, change an answer and run it again:

    sed 's/Krebs/citric acid/' notes/cells.md > notes/energy.md
    rm notes/cells.md
    notecards update notes --deck deck.json

```
moved #1 energy.md:3: Which organelle makes ATP?
  from: cells.md > Cells > Mitochondria
  to: energy.md > Cells > Mitochondria
moved, reworded #2 energy.md:4: The [...] runs in the matrix.
  from: cells.md > Cells > Mitochondria
  to: energy.md > Cells > Mitochondria
  old answer: Krebs cycle
  relearn: citric acid cycle
2 cards: 0 new, 0 restored, 2 moved, 1 reworded, 0 retired; 1 to relearn
```

Add `--dry-run` to see that report without saving. A card that you delete is retired, and is restored
with its old id if you put it back. To study, import the cards into a flashcard program, with `id` as
the key. A relearning mark stays until you clear it.

    notecards export --deck deck.json
    notecards relearned 2 --deck deck.json

```
id,context,question,answer,relearn,source
1,Cells,Which organelle makes ATP?,Mitochondria,,energy.md:3
2,Cells > Mitochondria,The [...] runs in the matrix.,citric acid cycle,relearn,energy.md:4
0 cards left to relearn
```

Keep deck.json, since it's the only record of the ids. The exit code is 1 if the notes or the deck
can't be read or saved or an id can't be used, 2 for a wrong command line, and 3 if the output was
lost.

## Telling which note a card is from

If a card is under no level-1 heading (`#`, or underlined with `==`), its context begins with its
note's name:

    mkdir papers
    echo 'Sample size? :: 24' > papers/smith_2019.md
    cat > papers/x17.md <<'END'
    ---
    title: "Sleep and dreams"
    ---
    ## Methods
    Sample size? :: 86
    END
    notecards update papers --deck papers.json > /dev/null
    notecards export --deck papers.json

```
id,context,question,answer,relearn,source
1,smith 2019,Sample size?,24,,smith_2019.md:1
2,Sleep and dreams > Methods,Sample size?,86,,x17.md:5
```

The name is the note's title: the rest of the first line in its front matter that begins with `title:`,
with no indentation, less one pair of quotes around it. If there's none, or it has no letter or digit,
the name is the file's, without its folders or its last extension, and with a space for each
underscore. A name is masked as a heading is, and its marks make no cards and no warnings.

The name is only context, so a new title moves no card and rewords none. A deck that you already have
gets the names at its next update, with nothing reported for them.

## Correcting a wrong guess

An update has to guess whether a card was reworded or replaced. Here it gets both cards wrong:

    mkdir lab
    cat > lab/drugs.md <<'END'
    - Half-life of caffeine? :: 5 hours
    - Which drug blocks NMDA receptors? :: Ketamine
    END
    notecards update lab --deck lab.json
    cat > lab/drugs.md <<'END'
    - Half-life of nicotine? :: 2 hours
    - Name an NMDA antagonist :: Ketamine
    END
    notecards update lab --deck lab.json

```
reworded #1 drugs.md:1: Half-life of nicotine?
  old question: Half-life of caffeine?
  old answer: 5 hours
  relearn: 2 hours
retired #2 drugs.md:2: Which drug blocks NMDA receptors?
new #3 drugs.md:2: Name an NMDA antagonist
2 cards: 1 new, 0 restored, 0 moved, 1 reworded, 1 retired; 1 to relearn
```

**`join OLD NEW`** says that a retired card and an active one are the same card. OLD takes NEW's card,
and is marked for relearning if either was marked or their answers differ. NEW is given up for good.

    notecards join 2 3 --deck lab.json

```
joined #3 into #2 drugs.md:2: Name an NMDA antagonist
1 card left to relearn
```

**`split ID`** says that an active id went to a different card, and undoes its latest rewording or
join. The id is retired with the card and the mark that it had just before, so it can be restored or
joined. The card in your notes gets a new id, with no mark.

    notecards split 1 --deck lab.json

```
retired #1 drugs.md:1: Half-life of caffeine?
new #4 drugs.md:1: Half-life of nicotine?
0 cards left to relearn
```

You can give several pairs to `join`, or several ids to `split`. They're taken from left to right, and
if any id can't be used, nothing changes. To find old ids, or tidy your flashcard program, list the
cards that you no longer study. For an id that was given up, `joined` says where it went.

    notecards export --retired --deck lab.json

```
id,question,answer,source,joined
1,Half-life of caffeine?,5 hours,drugs.md:1,
3,Name an NMDA antagonist,Ketamine,drugs.md:2,2
```

## Limits

**Only an id's latest rewording or join can be split, and only once.** So split a wrong guess before
you edit that card again, which for a hidden phrase means any of its paragraph. A rewording that was
saved by a version without `split` can't be undone, and that version can't read a deck once this one
has saved a rewording or a join in it.

**Swapped phrases.** A paragraph's or item's hidden phrases are numbered in the order written, and a
repeated one counts only the first time. A phrase's card is marked for relearning if its question has
changed, its paragraph has as many phrases as before, and its number is different. So a sentence that
you only turn around is marked too. A swap isn't marked if you add or remove a phrase in the same
update, or if it only moves a phrase's later repeat. Nor can a phrase that's just `[...]` be numbered
reliably, since it looks like its own gap.

**Swapped answers, with tidied questions.** A question that stays in its place, and changes only in
case, spacing or punctuation, keeps its id just as an unchanged one does, so two answers that you swap
meanwhile are both marked. Exact matches go first, so an id still follows a question and answer that turn
up unchanged somewhere else, and the card that it leaves behind may come out as new. Punctuation includes
`*`, `_`, `#`, hyphens and backticks, but not accents, a gap's `[...]`, or symbols such as `+`, `<`, `$`
and `|`. A swap may go unmarked if, in the same update, you:
- change the questions' words, accents or symbols
- both tidy the questions and move them, which renaming their note or a heading above them does
- tidy two questions in one place that differ only in case, spacing or punctuation, such as `C` and `C#`.

**Traded answers, under a renamed heading.** If two cards with the same question trade answers, each id
follows its answer. A card that has moved is marked if its question lost another answer nearer to its
new place than the card was. Within a note, the more innermost headings and items two places share, the
nearer they are. So both cards are marked even if you rename, add or remove a heading above both. A card
may go unmarked if, in the same update, you:
- change the questions' words
- rename the heading or item that tells the two apart, or one below that
- rename, add or remove the heading that the card is directly under
- do so to a higher heading, if the card's headings and items below that are all among the innermost of
  another card with its question. Renaming Drugs leaves Drugs > Dose no nearer to its own new place than
  Drugs > Oral > Dose is
- rename the note as well as the heading.

**A fix to your notes goes unmarked where it looks just like a move or a restored card.** If one heading has
`{{A}} inhibits {{B}}` and another has `{{B}} inhibits {{A}}`, swapping both only moves their cards.
If the two sentences differ very slightly, it may pass for rewording each into the other. And if a
swap brings back the wording of retired cards, they're restored as they were.

**An answer's core** is what's left of it, as written or as displayed, without a first word "the", "a"
or "an", and without any run of `[@citations]`, `#hashtags` and `(remarks)` at its end, each after a
space, with or without a final full stop. If nothing is left, as of `A (adenine)`, only the whole
answer is masked. Other near matches may still show: "Hippocampus" for "dorsal hippocampus" or
"hippocampi". A short core masks every word that has it, so "a cell" masks "Excellent".

**Front matter can't begin with a blank line.** If deleting a title would leave one just below the
first `---`, delete that too. Otherwise the rest is read as part of the note, and may become a heading
that moves the cards below it. This is the one way in which changing a title can move a card.

**Dollar signs.** Two of them may make math of what's between, as in `US$? :: 500$`, so write `\$` for
a dollar sign. Math between single dollar signs gets a warning if it holds colons that would
otherwise be a mark, or if it begins with a digit and holds `{{`. It stays math, and the run still
succeeds. Real math such as `$x :: xs$` or `$2^{{n}}$` gets the warning too. There's none between
double dollar signs, or for a hidden phrase in math that begins some other way, so the card in
`US$? It's {{cheap}} at 5$` is still lost without a word.

**Cutting cards from the end of the deck by hand frees their ids.** Nothing can notice it, so the next
new cards get those ids. Delete a card from your notes instead, which retires it.

## What's proved, and what's tested

The proofs begin once the cards have been drawn from your notes. Reading the notes is only tested:
finding each mark, its whole question and answer, its parents and any warning. So if a card is misread,
the rules below hold for it as it was read.

These are proved of each update:
- A card whose question and answer haven't changed keeps its id wherever it moves, if no other card
  in the notes, before or after, has the same two. Telling such copies apart is only tested.
- No two cards in the deck have the same id, and no id ever leaves the deck.
- The cards to study are just the ones that were drawn, each as many times as it was drawn.
- A retired card is kept as it was, and its id only ever goes to a card with the same question and
  answer. That it does get its id back is only tested.
- An active card's id only goes to a card with the same question, to one in the same place whose
  question the program finds to be only tidied, or to one that it scores as alike. That a tidied or
  reworded card does keep its id, and an unrelated one doesn't take it, is only tested.
- The score that's needed is higher for a card that has moved, and higher again if it has moved far.
  That each card is held to the right one is only tested.
- If the answer under an id changes, it's marked for relearning. So is a hidden phrase that's found to
  fill another blank. Finding that, and so marking both cards of a swap, is only tested. So is marking
  two cards that trade answers, where each id follows its answer, with or without a tidied question or a
  renamed heading.
- No update clears a mark. Nor does it mark a new card, or an active one that has kept its wording and
  its place.
- When a card is reworded, its old wording and mark are kept for `split`. No other change in an update
  replaces them.
- An id that was given up in a join stays just as it is.

These are proved of each join and each split:
- It's refused just when an id is unknown or can't be used, and then it changes nothing. Which id the
  error names, and why, is only tested.
- It gives its ids the cards and the marks that "Correcting a wrong guess" describes, and changes no
  other id.
- The cards that you study are the same as before, each as many times.
- No id leaves the deck or is used twice, and one that was given up is never active again.
- If your notes haven't changed, the next update keeps the ids and marks that it gave. For copies of
  a card, that's only tested.

These are proved of the saved deck:
- `update` only saves the deck that it read, brought up to date with the cards that it drew.
- `relearned` only saves the deck that it read, less the marks that were named.
- `join` and `split` only save a deck with the same cards to study as the one that they read, in which
  every id that was given up still is. That its ids and marks are the ones that you asked for is only
  tested.
- `export` and `--dry-run` save nothing.
- Any deck reads back just as it was saved.

Writing the file is only tested: that a change reaches the disk, that a refused command saves nothing,
and that the deck survives a crash, a full disk or two runs at once. So is all that's printed, in the
report and the CSV tables. The runtime keeps the program from changing your other files.

Each card's context, with its note's name, is checked at every update not to contain the answer or the
answer's core. It's proved that no card is drawn without passing that check. These are only tested:
- Finding the core.
- That the check sees through links, tags, highlights, math, case, accents, quotes, hyphens and
  underscores. It knows common Markdown and simple TeX, and not every editor's own syntax.
- That the rest of the context is kept.
- Finding a note's name, and leaving it out under a level-1 heading.
- That a title changes no card's id, mark, place or wording.

Recognizing a rewording is a guess. A card that has changed a lot is reported as one retired and one
new, and a very similar card that replaces another takes over its id, until you join or split them.
An update of 50,000 cards takes about a second, or ten if every one has been reworded. Joining or
splitting them all takes about a second.
