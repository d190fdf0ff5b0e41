# Notes

## Open questions
- **When is a tab idle?** The spec doesn't say. Here it's idle after a minute with no scroll, key,
  pointer or touch, or whenever a pause doesn't end in one. A shorter absence that ends in a scroll
  looks just like slow reading, so no paragraph is judged on a few readers. Someone who really does
  stare at one screen for over a minute isn't measured there, which is the safer mistake.
- **Do two paragraphs with the same words have one history or two?** One. Words are all that
  paragraphs are matched by, so with two, a move could hand one copy the other's history.

## Rules that must always hold
1. The time shared among paragraphs never exceeds the time the page was visible.
2. An unchanged paragraph keeps its history when it moves.
3. A tab left idle is never taken as evidence of a difficult passage.
4. A visit counts once, however often and in whatever order its reports arrive.
5. A revision that I was told is published is never lost or changed.
