# Notes

## Open questions
- Is a word well formed if its pattern is right but the yard has no such root? For now the
  shipwright understands the pattern, says that she doesn't know the root, and brings nothing.
- Does the regular form of an irregular word get the job done? For now it does, since a well-formed
  coinage is always understood. She brings the thing, and corrects the word.
- Is a word with a hyphen inside it, such as `mi-kadur`, well formed? For now nothing inside a word is
  dropped, so she hears the root, says that it's in no pattern that she knows, and brings nothing.
- Should an adopted word have another scene when it's said again? For now each word has one, so she
  makes the towel afresh each time, and "until now they've used the cat". It's only adopted once.
- Should `quit` ask first, since a game isn't saved? For now it ends the game at once, even as `quit?`.

## Rules that must always hold
1. I can take any regular word that the yard uses apart, and get the root and pattern that made it.
2. If I put one of the yard's roots into a pattern, I'm understood, even if nobody has said it before.
3. An irregular word has the same form from the start of the game to the end.
4. No word means two things, so I'm never brought something that I didn't ask for.
5. I can work out every job from the words that I've overheard, so the ship can always be launched.
6. Trying a word never costs me anything: no finished job, noted word or adopted word is lost.

## Other rules
- The language and the jobs are the same in every game, and a game isn't saved.
- The game ends at the launch, at `quit` or at the end of the input. It prints no prompt, since it
  only prints whole lines.
- A line holds one word. Case, "please" and a leading "say" are ignored. So are any spaces,
  punctuation, symbols (such as the grid's star or an emoji) and invisible characters around a word,
  and any of those is enough to set it apart from "please", "say" or "split".
- What follows "say" is said to the shipwright, even if it's a command, so `say quit` doesn't quit.
- `look`, `notebook`, `exit` and `?` stand for `job`, `words`, `quit` and `help`.
- Every letter but a, e, i, o and u is a consonant, including y.
- A root is understood even before it has been overheard.
- Some jobs have several answers. A later job's answer, said early, has to be said again in its turn.
- A useful word is adopted whether or not a job asked for it. After each job but the last, the crew
  are heard using one word that was adopted earlier, oldest first, and each word only once.
- A word that's neither in daily use nor useful is understood and noted, but not adopted.
- `split` works on any well-formed word, and doesn't count as saying it.
- Hints cost nothing. The first two never hold a word that finishes the job, even one that the
  player has said before. For an irregular word, the last hint gives the regular form, and adds the
  yard's form only if the player has met it.
