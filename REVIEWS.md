# Reviews

## 2027-01-09, of c3450bf

I found four bugs, all in reading notes, and none in ids, corrections, masking, names or saving.

Tried, with the built program:
- About 80 notes written by hand: comments, math, fences, quotes, tables, lists, front matter, titles,
  byte-order marks and CR LF.
- 60,000 random notes through three rounds of edits, moves, joins and splits. Nothing panicked, no
  context held its answer, and every correction lasted.
- 18,000 swaps of two hidden phrases, and titles added to 200 histories with copies and corrections.
  Rules 7 and 12 of NOTES.md held.
- Decks that are empty, cut short, another program's or behind a link; odd file names; an export saved
  among the notes; 18 commands at once; and 25 runs killed at different moments. No deck was damaged.
- 50,000 cards (0.5 s, or 4.4 s with all reworded), 20,000 notes that ask one question, and a text
  file of 500,000 lines.

### Bugs, worst first

Each input is a note, run through `update` and then `export`. None of them gets a warning.

**1. A comment that begins a line and wraps cuts its card short.**

    - Dose? :: 5 mg,
      <!-- check this
      with Ann -->
      never with alcohol

The answer should be "5 mg, never with alcohol". README.md makes a card from a whole list item, however
it's wrapped, and NOTES.md says that a comment isn't part of the wording. That is the answer if the
comment is on one line, or begins after "5 mg,". The program's answer is "5 mg,". Changing the last line
to "only with food" then reports nothing and marks nothing, against rule 3. A paragraph is cut too.

**2. A `>` that begins a line of displayed math is dropped.**

    Hamilton's rule? ::
    $$
    rB
    > C
    $$

The answer should be `$$ rB > C $$`, as it is with `rB > C` on one line, since wrapping isn't part of
the wording. A `<` there is kept. The program's answer is `$$ rB C $$`, which is a different formula.
Wrapping an existing card this way reports it as reworded, and tells her to relearn the wrong formula.

**3. A table without outer bars is read as one paragraph.**

    Band | Range
    --- | ---
    Alpha | {{8-12 Hz}}
    Theta | {{4-8 Hz}}

The first question should be `Alpha | [...]`. This is a table in GitHub's and Pandoc's Markdown, and
NOTES.md says that each row of a table is read alone. The program asks
`Band | Range --- | --- Alpha | [...] Theta | 4-8 Hz`, from line 1. So each card shows the others'
answers, and adding a row rewords them all. With 1,000 rows, adding one took 11 s and 1.5 GB, and
left a deck of 112 MB. Rows that only lack their last bar are run together too.

**4. A comment on a line of its own changes the cards below it.**

    1. Alpha is {{8-12 Hz}}

    <!-- check these -->
    2. Theta is {{4-8 Hz}}
    3. Delta is {{1-4 Hz}}

The second question should be `Theta is [...]`, as it is without the comment, which isn't part of the
wording. The program asks `2. Theta is [...] 3. Delta is 1-4 Hz`, and reports two cards as reworded
when the comment is added. Likewise, with the lines `## Methods`, `<!-- todo -->`, `---` and
`N? :: 24`, the card should be under Methods. It's reported as moved, and loses Methods from its context.

### For the owner to decide

These follow from a rule or a limit in README.md or NOTES.md, or from Markdown. I saw each, and each
could hurt.

A correction that she isn't told to relearn:
- **Renaming two notes can put a mark on the wrong paper.** Correct a.md to `Design? :: RCT`, which b.md
  also has. Then rename them smith.md and lee.md in one update. Lee's card gets a.md's id and mark, and
  Smith's, which was corrected, has none. Such copies are now different cards to study, as each shows
  its note's name.
- For the same reason, it matters more that a new paper's `Design? :: RCT` is "restored" with the id,
  and so the study history, of another paper's deleted card.
- Swapping two phrases marks neither if a third is hidden in the same update. Nor does swapping both
  `{{A}} inhibits {{B}}` and its mirror under another heading.

A card that's lost or garbled without a warning:
- `US$? It's {{cheap}} at 5$` makes no card. Nor does one between two `~~~~~` underlines in a .txt note,
  between two `---` lines at the very top of a note, or between two glossary lines that each have a
  stray backtick or `$$`.
- A wrapped question in a glossary loses its start to the answer above. The lines `First? :: one`,
  `Which region` and `replays? :: CA1` give the answer "one Which region" and the question "replays?".
- A comment that begins after a card and runs over the next list item isn't a comment. The lines
  `- Dose? :: 5 mg <!-- dropped:`, `- Route? :: oral` and `-->` give the answers "5 mg <!-- dropped:"
  and "oral -->". Markdown agrees, but NOTES.md only says that it can't run past a blank line.

A context that's missing, wrong or too telling:
- **A short answer hides the note's name.** `Sample size? :: 20` in smith2019.md has no context, since
  "smith2019" contains "20". So the last ticket's own problem remains for answers such as 0, 1 and 19.
- `# load the data` in indented code, or a heading inside a quotation, becomes the top heading of the
  rest of the note, in place of its name and its real headings.
- A title underlined with a single `=` is no heading, though it is in Markdown. A card on the next line
  asks "Title = Question?".
- "Hippocampus" is shown for the answers `Hippocampus[@key]` and "hippocampi", and "read csv" for
  `read_csv`.
- Deleting a title that has a blank line below it turns the rest of the front matter into a heading,
  and moves the cards, against the ticket's "must hold". NOTES.md already asks about this.

Other:
- A second edit, even of a full stop, leaves a wrong guess beyond `split`, which then succeeds and
  retires the id with the wrong card.
- Cutting the last card from the deck by hand gives its id to the next new card.
- The CSV has answers such as `=SUM(A1)` as written, which a spreadsheet would take for a formula.
