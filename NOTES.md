# Notes

## Open questions
- Is a word well formed if its pattern is right but the yard has no such root? For now the
  shipwright understands the pattern, says that she doesn't know the root, and brings nothing.
- Does the regular form of an irregular word get the job done? For now it does, since a well-formed
  coinage is always understood. She brings the thing, and corrects the word.

## Rules that must always hold
1. I can take any regular word that the yard uses apart, and get the root and pattern that made it.
2. If I put one of the yard's roots into a pattern, I'm understood, even if nobody has said it before.
3. An irregular word has the same form from the start of the game to the end.
4. No word means two things, so I'm never brought something that I didn't ask for.
5. I can work out every job from the words that I've overheard, so the ship can always be launched.
6. Trying a word never costs me anything: no finished job, noted word or adopted word is lost.
