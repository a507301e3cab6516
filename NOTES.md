# Notes

## Open questions
- **Two cards with the same question trade answers.** If "Randomized? :: yes" under one paper and
  "Randomized? :: no" under another are both corrected, it looks just as if two unchanged cards had
  moved. The spec asks both that these keep their identities and that changed answers are relearned.
  We do both: the identity follows the wording, and the card is marked for relearning.
- **When does a relearning mark end?** The spec doesn't say. If the next run cleared it, running
  twice would lose it, so it stays until she clears it.
- **Does "hidden phrase" cover the answers to questions and definitions?** We assume so, since a
  heading gives those away just as well.

## Rules that must always hold
1. A card that I haven't changed, and whose wording no other card shares, keeps its identity wherever
   I move it.
2. No identity ever goes to two cards, even after its card has been retired.
3. If a card's answer changes, it's marked for relearning until I say that I've relearned it.
4. The context that's added to a card never contains what the card hides.
5. Every card that I marked is in the deck, once.
6. My notes are never changed, and a run that fails or is interrupted never damages my deck.
