# Notes

## Rules that must always hold
1. A card that I haven't changed, and whose wording no other card shares, keeps its identity wherever
   I move it. This is a rule of updates, and a correction may overrule it.
2. No identity ever goes to two cards, even after its card has been retired.
3. If a card's answer changes, it's marked for relearning until I say that I've relearned it.
4. The context that's added to a card never contains its answer, or its answer's core.
5. Every card that I marked is in the deck, once.
6. My notes are never changed, and a run that fails or is interrupted never damages my deck.
7. If I swap two unrepeated hidden phrases, each of their cards that keeps its id is marked for
   relearning. This too is a rule of updates, and a correction may overrule it.
8. A card that has kept its wording and its place never gets a new mark.
9. A correction lasts. If my notes haven't changed, the next update leaves every card with the id and
   the mark that my corrections gave it.
10. An id that I've given up is never active again.
11. Corrections never add, lose or alter a card that I study. Only ids and marks change.
12. Adding, changing or removing a note's title changes no card's id or mark, and isn't reported as a
    move or a rewording. The one exception is leaving a blank line at the start of the front matter,
    which then isn't front matter.
13. A note's name has no part in the context of a card that's under a level-1 heading.
14. If I swap two cards' answers in place, also changing only their questions' case, spacing or
    punctuation, or only a heading above both, both are still marked, within the limits in README.md.

## Other rules
Reading notes:
- Notes are the .md, .markdown and .txt files anywhere below the folder. Hidden files and folders are
  skipped, and links are skipped with a warning.
- If a note can't be read or isn't UTF-8, the run fails, since skipping it would retire its cards.
- A mark that makes no card, such as an unclosed `{{`, gets a warning, and the run still succeeds.
- A warning gives the first line of its paragraph, item or glossary entry.
- Only a card's first `::` or `:::` splits it. If it has hidden phrases too, they make further cards.
- A phrase that's marked twice in a paragraph makes one card. Where it's left unmarked, it's shown.
- Spacing, wrapping, list markers and checkboxes aren't part of the wording. Other Markdown is kept.
- A comment isn't part of the wording either. Only one that begins a line can run past a blank line.
- Obsidian's `%% text %%` isn't a comment, so a mark in it makes a card.
- Any kind of space sets off the colons, including a no-break space.
- A number such as "1953." starts no list where it lines up with the paragraph or item above it,
  unless it's 1 and has text after it.
- Math has balanced braces, and ends within its paragraph or item. Other dollar signs are plain text.
- Between two `$$`, a line loses only the markers of the quotations that the first `$$` is in. Between
  single dollar signs, a line that begins with `>` or a list marker is still Markdown, and ends the math.
- If a note begins with `---` and no blank line, all down to the next `---` is front matter.
- Only an item's first marker is dropped, so `- - a :: b` asks "- a", and `- > a :: b` asks "> a".
  The quote markers of its wrapped lines are dropped, and code or a comment may begin after any marker.
- Indented text is never code, since outlines are indented too.
- A heading or a list item ends a table, unless its marker is a whole cell, as in `- | none`. So a row such
  as `# of trials | 20` needs its first bar.
- A line that begins and ends with a bar is a row even without a row of dashes. A row keeps a `>` that
  isn't the marker of a quotation that its table is in. Code or a comment that runs on ends a table.
- Each row of a table is read alone, as it's written. So its bars and its other cells are part of the
  wording, padding a cell that had none is a change, and `| a :: b | c :: d |` makes one card.
- An answer that wraps just before a hidden phrase is read as two entries of a glossary. So
  `Why? :: It's` with `{{hot}}` on the next line makes a second card whose question is only "[...]".

Context:
- The answers to questions and definitions are kept out of the context, just as hidden phrases are.
- A word is masked if it has the answer anywhere in it, so the answer "no" masks "Notes".
- The answer and its context are each compared both as they're written and as they're displayed. So
  a link, a tag or a highlight doesn't hide the answer, and a link's address can give it away. Math is
  displayed as its letters and symbols without their layout, so `$\alpha_1$` masks "α1", but
  `$\frac{1}{2}$` doesn't mask "½".
- In masking, an underscore is ignored, and one between two words is also read as a space, in the answer
  and the context alike. So `read_csv` masks both "readcsv" and "read csv". It's between two words if
  there's a letter or digit somewhere on each side of it, with no space between.
- That space counts in finding a core too, so `the_hippocampus` masks "Hippocampus", as `a_max` does "max".
- In finding a core, a full stop may follow any citation, hashtag or remark, and `#1` is a hashtag.
  Emphasis, backticks, double quotes and square brackets other than a citation's don't get in the way.
- A parent that's a question or a definition lends only its left side.
- A card that's under no level-1 heading has its note's name as its outermost context, masked as a
  heading is. The name is the note's title, or else comes from its file's name. It's no part of a place.
- A level-1 heading keeps the name from the cards below it even if it's empty or wholly masked. It isn't
  under itself, so a card that's made from the heading gets the name.
- A name keeps its colons, braces and comments as they're written. A blank one, as of `_.md`, is left out.
- Only the first `title:` line is looked at, even if it doesn't count. A letter or digit may be of any script.
- A card's context is worked out afresh by each update, and a change to it alone isn't reported.
- The deck's `place` and the CSV's `source` say where a card is. They aren't context, and aren't masked.

Identity:
- A card's wording is its question and its answer. Its place is its file and its parents' titles. So a
  renamed heading moves the cards below it, and a new line number doesn't.
- Cards are matched in this order: unique wording; the same wording in the same place; the same
  question in the same place; a question that's only tidied, in the same place; the same wording
  elsewhere; a retired card's exact wording; a question that no other card asks; and likeness, which
  has to be closer for a card that has also moved. So a question that's tidied in its place goes before
  a copy elsewhere or a retired card.
- A question is only tidied if it changes just in case, spacing or punctuation. One that's nothing but
  punctuation is compared as it's written.
- Copies of a card that stay in one place keep the order that they were written in, whatever their ids.
  If some of them are deleted, the oldest ids stay.
- Copies of a card that have moved are told apart by the end of their path, then by their parents,
  then by their file, and last by their order, which may hand one copy's id and mark to another.
- If two cards with the same question trade answers, each id follows its wording, and both are marked.
- A card that has moved is marked for relearning if its question has just lost another answer nearer
  to its new place than the card itself was. For a restored card, anywhere counts, and it hasn't
  kept its place even if it comes back to the old one. In the new place itself, a question that
  differs only by tidying counts as the same one.
- Nearest is the same place; then the same parents in another note, the more so the more of its path's
  end is the same; then the same note, the more so the more innermost headings and items are the same.
- A glossary's entries have their hidden phrases numbered apart. A phrase that's swapped with another
  entry's is marked as a changed answer.
- If two sentences that mirror each other are both swapped, an id may go to the other sentence's card.
  That card hasn't kept its id, and gets no mark.
- The report only says "it fills another blank now" of a new mark that has no other reason.
- Any change to an answer's wording calls for relearning, even to its case or its punctuation.
- A relearning mark lasts until she clears it with `relearned`, however many updates come first.

Corrections:
- A rewording, which `split` can undo, is any update that changes an id's question or answer. A new
  kind, context or mark alone isn't one.
- An id's remembered step outlasts moves, `relearned`, and being retired and restored. So a split can
  bring back a mark that was cleared after the step.
- A card that's split off is a new card, which is learned from the start, so rule 3 asks no mark of it.
- If several ids can't be used, the error names the leftmost.
- `relearned` accepts an id that was given up, as it does a retired one.

The deck:
- A file that isn't a deck, or whose cards have been removed from the middle or renumbered by hand, is
  refused and left alone.
- A deck inside the notes folder can't have a note's extension.
