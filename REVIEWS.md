# Reviews

## 2027-01-09, of c3450bf

I found four bugs, all in reading notes, and none in ids, corrections, masking, names or saving.

Tried, with the built program:
- About 80 notes written by hand: comments, math, fences, quotes, tables, lists, front matter, titles,
  byte-order marks and CR LF.
- 60,000 random notes through three rounds of edits, moves, joins and splits. Nothing panicked, no
  context held its answer, and every correction lasted.
- 18,000 swaps of two hidden phrases, and titles added to 200 histories with copies and corrections.
  Rules 7 and 12 of NOTES.md held.
- Decks that are empty, cut short, another program's or behind a link; odd file names; an export saved
  among the notes; 18 commands at once; and 25 runs killed at different moments. No deck was damaged.
- 50,000 cards (0.5 s, or 4.4 s with all reworded), 20,000 notes that ask one question, and a text
  file of 500,000 lines.

### Bugs, worst first

Each input is a note, run through `update` and then `export`. None of them gets a warning.

**1. A comment that begins a line and wraps cuts its card short.**

    - Dose? :: 5 mg,
      <!-- check this
      with Ann -->
      never with alcohol

The answer should be "5 mg, never with alcohol". README.md makes a card from a whole list item, however
it's wrapped, and NOTES.md says that a comment isn't part of the wording. That is the answer if the
comment is on one line, or begins after "5 mg,". The program's answer is "5 mg,". Changing the last line
to "only with food" then reports nothing and marks nothing, against rule 3. A paragraph is cut too.

**2. A `>` that begins a line of displayed math is dropped.**

    Hamilton's rule? ::
    $$
    rB
    > C
    $$

The answer should be `$$ rB > C $$`, as it is with `rB > C` on one line, since wrapping isn't part of
the wording. A `<` there is kept. The program's answer is `$$ rB C $$`, which is a different formula.
Wrapping an existing card this way reports it as reworded, and tells her to relearn the wrong formula.

**3. A table without outer bars is read as one paragraph.**

    Band | Range
    --- | ---
    Alpha | {{8-12 Hz}}
    Theta | {{4-8 Hz}}

The first question should be `Alpha | [...]`. This is a table in GitHub's and Pandoc's Markdown, and
NOTES.md says that each row of a table is read alone. The program asks
`Band | Range --- | --- Alpha | [...] Theta | 4-8 Hz`, from line 1. So each card shows the others'
answers, and adding a row rewords them all. With 1,000 rows, adding one took 11 s and 1.5 GB, and
left a deck of 112 MB. Rows that only lack their last bar are run together too.

**4. A comment on a line of its own changes the cards below it.**

    1. Alpha is {{8-12 Hz}}

    <!-- check these -->
    2. Theta is {{4-8 Hz}}
    3. Delta is {{1-4 Hz}}

The second question should be `Theta is [...]`, as it is without the comment, which isn't part of the
wording. The program asks `2. Theta is [...] 3. Delta is 1-4 Hz`, and reports two cards as reworded
when the comment is added. Likewise, with the lines `## Methods`, `<!-- todo -->`, `---` and
`N? :: 24`, the card should be under Methods. It's reported as moved, and loses Methods from its context.

### For the owner to decide

These follow from a rule or a limit in README.md or NOTES.md, or from Markdown. I saw each, and each
could hurt.

A correction that she isn't told to relearn:
- **Renaming two notes can put a mark on the wrong paper.** Correct a.md to `Design? :: RCT`, which b.md
  also has. Then rename them smith.md and lee.md in one update. Lee's card gets a.md's id and mark, and
  Smith's, which was corrected, has none. Such copies are now different cards to study, as each shows
  its note's name.
- For the same reason, it matters more that a new paper's `Design? :: RCT` is "restored" with the id,
  and so the study history, of another paper's deleted card.
- Swapping two phrases marks neither if a third is hidden in the same update. Nor does swapping both
  `{{A}} inhibits {{B}}` and its mirror under another heading.

A card that's lost or garbled without a warning:
- `US$? It's {{cheap}} at 5$` makes no card. Nor does one between two `~~~~~` underlines in a .txt note,
  between two `---` lines at the very top of a note, or between two glossary lines that each have a
  stray backtick or `$$`.
- A wrapped question in a glossary loses its start to the answer above. The lines `First? :: one`,
  `Which region` and `replays? :: CA1` give the answer "one Which region" and the question "replays?".
- A comment that begins after a card and runs over the next list item isn't a comment. The lines
  `- Dose? :: 5 mg <!-- dropped:`, `- Route? :: oral` and `-->` give the answers "5 mg <!-- dropped:"
  and "oral -->". Markdown agrees, but NOTES.md only says that it can't run past a blank line.

A context that's missing, wrong or too telling:
- **A short answer hides the note's name.** `Sample size? :: 20` in smith2019.md has no context, since
  "smith2019" contains "20". So the last ticket's own problem remains for answers such as 0, 1 and 19.
- `# load the data` in indented code, or a heading inside a quotation, becomes the top heading of the
  rest of the note, in place of its name and its real headings.
- A title underlined with a single `=` is no heading, though it is in Markdown. A card on the next line
  asks "Title = Question?".
- "Hippocampus" is shown for the answers `Hippocampus[@key]` and "hippocampi", and "read csv" for
  `read_csv`.
- Deleting a title that has a blank line below it turns the rest of the front matter into a heading,
  and moves the cards, against the ticket's "must hold". NOTES.md already asks about this.

Other:
- A second edit, even of a full stop, leaves a wrong guess beyond `split`, which then succeeds and
  retires the id with the wrong card.
- Cutting the last card from the deck by hand gives its id to the next new card.
- The CSV has answers such as `=SUM(A1)` as written, which a spreadsheet would take for a formula.

## 2027-01-09, of f6f4eb6

I found nine more bugs. Three lose a relearning mark, five misread a note, and one loses ids. The code
is the same as in the review above, whose bugs I haven't repeated.

Tried, with the built program, where that review didn't look:
- Two edits in one update, such as a correction with a new heading, a full stop or a move.
- Histories in which two retired ids have the same wording, and one edit made to 40 to 400 notes.
- About 50 notes with one kind of block inside or just below another, or with a wrapped line that
  looks like a table row, a rule or a quotation.
- The notes folder as a link, a file, `.` and `..`; a named pipe among the notes; a private deck; a deck
  with CR LF or a byte-order mark; odd ids; and a full output. All were handled well.
- A 1 MB embedded image in a card and in a parent, a glossary of 20,000 lines, an outline 300 deep, and
  30,000 lines of unclosed marks. Each took under a second.

### Bugs, worst first

None of them gets a warning.

**1. Two swapped answers aren't marked if their questions get any small edit too.** Update with

    - Alpha waves are {{4-8 Hz}}
    - Theta waves are {{8-12 Hz}}

Then correct the ranges, add full stops, and update again:

    - Alpha waves are {{8-12 Hz}}.
    - Theta waves are {{4-8 Hz}}.

Both cards should be marked, by rules 3 and 7 of NOTES.md, since she has learned both wrongly. The
program reports each as reworded into the other, keeps both ids, and says "0 to relearn". It does the
same when `Capital of Slovakia :: Ljubljana` and `Capital of Slovenia :: Bratislava` are corrected and
get question marks. It also does so when the rows `| Alpha | {{4-8 Hz}} | {{drowsy}} |` and
`| Theta | {{8-12 Hz}} | {{relaxed}} |` only trade their labels. README.md's limit on mirrored sentences
doesn't cover these.

**2. Two cards that trade answers aren't marked if a heading above both is renamed too.** Update with

    # Drugs
    ## Caffeine
    Half-life? :: 2 hours
    ## Nicotine
    Half-life? :: 5 hours

Then swap the answers, change "Drugs" to "Stimulants", and update again. Both cards should be marked, as
they are without the new heading. NOTES.md says "If two cards with the same question trade answers, each
id follows its wording, and both are marked". The program says "2 moved" and "0 to relearn". It also
marks neither if the heading stays, and both questions go from `Half life?` to `Half-life?`.

**3. A card that's deleted and put back can return with another id, and without its mark.** Update
after each of these six versions of one note:

    Dose? :: 5 mg      new #1
    (empty)            retired #1
    Dose? :: 50 mg     new #2
    Dose? :: 5 mg      reworded #2, to relearn
    (empty)            retired #2
    Dose? :: 5 mg

The last update should restore #2 with its mark. README.md says that a card "is restored with its old id
if you put it back", and that a mark "stays until you clear it". The program restores #1, with no mark,
and leaves #2 retired. The notes never had two copies. It also happens if #1 was retired by `split`.

**4. A wrapped quotation in a list item is cut after its first line.**

    - > Dose? :: 5 mg,
      > never with alcohol

The answer should be "5 mg, never with alcohol", as it is on one line. This is one paragraph in Markdown,
and README.md makes a card from a whole item, however it's wrapped. The program's answer is "5 mg,".
Changing the second line to "only with food" reports nothing and marks nothing, against rule 3. A hidden
phrase's question is cut too. And fenced code that opens with `` - > ```haskell `` isn't taken for code,
so `map :: a -> b` in it makes a card.

**5. A wrapped line that begins and ends with a bar is cut from its card.**

    Triangle inequality? :: |x + y| is at most
    |x| + |y|

The answer should be "|x + y| is at most |x| + |y|", as it is on one line. There's no table here, since
there's no row of dashes. The program's answer is "|x + y| is at most". Wrapping an existing card this
way tells her to relearn the cut answer.

**6. A definition is lost if its `:::` is on a line of its own.**

    Long-term potentiation
    :::
    a lasting rise in synaptic strength

This should make two cards, since wrapping isn't part of the wording, and `::` there makes one. At the
least it should get the warning that NOTES.md promises for a mark that makes no card. The program makes
no card, against rule 5, and wrapping an existing definition this way retires both of its cards.

**7. A rule just below a quotation makes the quotation a heading.**

    # Sleep
    ## Methods
    > We recruited students.
    ---
    Sample size? :: 24

The context should be "Sleep > Methods". In Markdown that `---` is a rule, since an underline has to be
inside the quotation too. The program's context is "Sleep > We recruited students.", and deleting a
blank line above the rule reports the card as moved. The same happens below a list item's second paragraph.

**8. A quotation between numbered items runs the rest of the list into one paragraph.**

    1. Alpha is {{8-12 Hz}}
    > from Berger
    2. Theta is {{4-8 Hz}}
    3. Delta is {{1-4 Hz}}

The second question should be `Theta is [...]`. The "2." is outside the quotation, so it doesn't line up
with it, and in Markdown it begins an item. The program asks
`from Berger 2. Theta is [...] 3. Delta is 1-4 Hz`.

**9. Only 50 copies of a card keep their ids through a small edit to its question and its heading.**
Make 200 notes, each with `## Method` and `Study design? :: RCT`, and update. In all of them, change these
to `## Methods` and `The study design? :: RCT`, and update again. All 200 should be moved and reworded,
since each is barely changed and still in its own note. The program does that for 50, and says "150 new"
and "150 retired", so she loses their study history unless she joins 150 pairs. With 51 notes it loses
one. Moving the notes to a folder, in place of changing the heading, does the same.

### For the owner to decide

I saw each of these too. Each follows from a rule or from Markdown, or could fairly have been wanted.

- **An item's card ends at a blank line or at fenced code,** though README.md says "whole list item". So
  `- List files? :: Run`, with the command fenced below it, has the answer "Run", and no warning.
- `>50% of patients respond to {{lithium}}` is a quotation, so it asks "50% of patients respond to [...]".
- Math in `\( \)` isn't math, so `Ratio? :: \( \frac{{a}}{b} \)` has the answer `\( \fraca{b} \)`, and
  makes a second card. `<code>` and `<pre>` aren't code either.
- A line such as `::: warning` just below prose makes two cards of that prose. Above a wrapped paragraph,
  `::: note` takes the lines before the hidden phrase out of its question, with a warning about colons only.
- Lines that begin with `•`, `a.` or `[^1]:` are one paragraph, so their hidden phrases share one text.
- Moving a note and correcting `Sample size? :: 24` to 86 in one update retires the card and makes a new
  one, if another paper asks that question too.
- Mending a typo in one paper's `Sample sise?` marks it for relearning if another paper's `Sample size?`
  gets a new answer in the same update.
- The `^a1b2c3` that Obsidian adds to a line when something links to it is a changed answer, to relearn.
- The heading "IL6" is shown for the answer "IL-6".
