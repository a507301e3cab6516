# Notes

## Rules that must always hold
1. A card that I haven't changed, and whose wording no other card shares, keeps its identity wherever
   I move it. This is a rule of updates, and a correction may overrule it.
2. No identity ever goes to two cards, even after its card has been retired, and one that I've given up
   is never active again.
3. If a card's answer changes, it's marked for relearning until I say that I've relearned it.
4. If I swap two unrepeated hidden phrases, each of their cards that keeps its id is marked. So are two
   cards whose answers I swap in place, even if I also tidy their questions, or else change a heading
   above both. This is a rule of updates, within the limits in README.md, and a correction may overrule it.
5. A card that has kept its wording and its place never gets a new mark.
6. The context that's added to a card never contains its answer, or its answer's core.
7. Every card that I marked is in the deck, once.
8. My notes are never changed, and a run that fails or is interrupted never damages my deck.
9. A correction changes only ids and marks, and never adds, loses or alters a card that I study. If my
   notes haven't changed, the next update leaves every card with the id and the mark that it gave.
10. A note's name is only context, and only for cards under no level-1 heading. Adding, changing or
    removing its title changes no id or mark, and isn't reported as a move or a rewording. The one
    exception is leaving a blank line at the start of the front matter, which then isn't front matter.

## Other rules
Reading notes:
- Notes are the .md, .markdown and .txt files anywhere below the folder. Hidden files and folders are
  skipped, and links are skipped with a warning. A note that can't be read or isn't UTF-8 fails the run,
  since skipping it would retire its cards.
- A mark that makes no card, such as an unclosed `{{`, gets a warning with the first line of its
  paragraph, item or glossary entry. The run still succeeds.
- Only a card's first `::` or `:::` splits it, and any kind of space sets it off. If the card has hidden
  phrases too, they make further cards.
- A phrase that's marked twice in a paragraph makes one card. Where it's left unmarked, it's shown.
- Spacing, wrapping, comments, checkboxes, an item's first marker and the quote markers of its wrapped
  lines aren't part of the wording. Other Markdown is kept, so `- - a :: b` asks "- a", and `- > a :: b`
  asks "> a".
- Only a comment that begins a line can run past a blank line. Obsidian's `%% text %%` isn't a comment.
- Fenced code or a comment may begin after any marker. Indented text is never code, since outlines are
  indented too.
- A number such as "1953." starts no list where it lines up with the paragraph or item above it,
  unless it's 1 and has text after it.
- Math has balanced braces, and ends within its paragraph or item. Other dollar signs are plain text.
  Between two `$$`, a line loses only the markers of the quotations that the first `$$` is in. Between
  single dollar signs, a line that begins with `>` or a list marker is still Markdown, and ends the math.
- Math between single dollar signs gets a warning just if it holds colons that would otherwise be a mark,
  or begins with a digit and holds `{{`. That's so even of real math, such as `$x :: xs$`. It stays math.
- Front matter runs from a `---` on a note's first line down to the next.
- A table is a line with a bar, a row of dashes and bars just below it, and the lines with a bar that
  follow. Code or a comment that runs on ends it. A line with both outer bars is a row even on its own.
- A row's bars and its other cells are part of its wording, and so is a `>` that isn't the marker of a
  quotation that its table is in. So padding a cell that had none is a change, and `| a :: b | c :: d |`
  makes one card.
- An answer that wraps just before a hidden phrase is read as two entries of a glossary. So
  `Why? :: It's` with `{{hot}}` on the next line makes a second card whose question is only "[...]".

Context:
- The answer and its context are each compared both as they're written and as they're displayed, so a
  link's address can give the answer away. Math is displayed as its letters and symbols without their
  layout, so `$\alpha_1$` masks "α1", but `$\frac{1}{2}$` doesn't mask "½".
- An underscore is ignored, and one between two words is also read as a space, in the answer, its core
  and the context alike. So `read_csv` masks "readcsv" and "read csv", and `a_max` masks "max". It's between
  two words if there's a letter or digit somewhere on each side of it, with no space between.
- A core is found in the answer as written and as displayed. Each citation, hashtag or remark needs a space
  before it, and may have a full stop after it, and `#1` is a hashtag. Emphasis, backticks, double quotes and
  square brackets other than a citation's don't get in the way. If nothing is left, there's no core.
- A parent that's a question or a definition lends only its left side.
- A level-1 heading (`#`, or underlined with `==`) keeps the note's name from the cards below it, even if
  it's empty or wholly masked. It isn't under itself, so a card that's made from the heading gets the name.
- A title is the rest of the first unindented `title:` line, less one pair of quotes. If there's none, or it
  has no letter or digit of any script, the name is the file's, without its folders or its last extension,
  and with a space for each underscore.
- A name keeps its colons, braces and comments as they're written, and they make no cards and no warnings.
  A blank one, as of `_.md`, is left out.
- A card's context is worked out afresh by each update, and a change to it alone isn't reported.
- The deck's `place` and the CSV's `source` aren't context, and aren't masked.

Identity:
- A card's wording is its question and its answer. Its place is its file and its parents' titles. So a
  renamed heading moves the cards below it, and a new line number doesn't.
- Cards are matched in this order: unique wording; the same wording in the same place; the same
  question in the same place; a question that's only tidied, in the same place; the same wording
  elsewhere; a retired card's exact wording; a question that no other card asks; and likeness, which
  has to be closer for a card that has moved, and closer again if it has moved far.
- In tidying a question, punctuation includes `*`, `_`, `#`, hyphens and backticks, but not accents, a
  gap's `[...]`, or symbols such as `+`, `<`, `$` and `|`. One that's all punctuation is compared as written.
- Copies of a card that stay in one place keep the order that they were written in, whatever their ids,
  and if some are deleted, the oldest ids stay. Copies that have moved are told apart by the end of their
  path, then by their parents, then by their file, and last by their order.

Relearning:
- Any change to an answer's wording calls for relearning, even to its case or its punctuation.
- A card that has moved is marked if its question has just lost another answer nearer to its new place than
  the card was. Nearest is the same place, where a tidied question counts as the same one; then the same
  parents in another note, the more so the more of its path's end is the same; then the same note, the more
  so the more innermost headings and items are the same. For a restored card, anywhere counts, and it
  hasn't kept its place even if it comes back to the old one.
- A glossary's entries have their hidden phrases numbered apart. A phrase that's swapped with another
  entry's is marked as a changed answer.
- The report only says "it fills another blank now" of a new mark that has no other reason.

Corrections:
- What `split` undoes is a change to an id's question or answer, and never a new kind, context or mark
  alone. It's remembered through moves, `relearned`, and being retired and restored, so a split can bring
  back a mark that was cleared since.
- A card that's split off is a new card, which is learned from the start, so rule 3 asks no mark of it.
- If several ids can't be used, the error names the leftmost.
- `relearned` accepts an id that's retired or was given up.

The deck:
- A file that isn't a deck, or whose cards have been removed from the middle or renumbered by hand, is
  refused and left alone.
- A deck inside the notes folder can't have a note's extension.
