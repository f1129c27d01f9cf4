# Notes

## Rules that must always hold
They hold in all 999 yards, whichever job the game starts at.
1. I can take any regular word that the yard uses apart, and get the root and pattern that made it.
2. If I put one of the yard's roots into a pattern, I'm understood, even if nobody has said it
   before, and even if I haven't overheard the root yet.
3. An irregular word has the same form from the start of the game to the end.
4. No word means two things, so I'm never brought something that I didn't ask for.
5. Seeing only the screen, and without hints, I can work out every job from the words that I've
   overheard, so the ship can always be launched.
6. Trying a word or asking for a hint never costs me anything: no finished job, noted word or
   adopted word is lost.
7. A yard's number always gives the same language, on any machine and whatever I type.
8. The options that `quit` gives always bring me back to the job that I left, in the same language.
9. I see the text that's meant for a later start just when I've skipped what it makes up for,
   whatever I've said. If I started after the first job, the opening says where the overheard words
   are, just before the job. If I started after the nails, which are job 6, the rudder has one more
   paragraph, which `job` shows too. It says what kind of place they came from, in English only.
10. The first two hints at a job don't depend on what I've said, and never show the letters of one
    of its answers in a row, even inside a longer word. A space or a bracket parts the letters, so
    at job 7 of yard 633 the first hint has "gomaz (a ladder)", though `gomazal` is an answer.

## Other rules
### Yards
- The scenes are the same in all yards, and so is which meanings are overheard, adopted and
  irregular. All that the game says uses the yard's own words, and describes its own mark of causing.
- Giving `--yard` or `--job` twice is an error, like a wrong number.
- From yard 2 on, a yard shares no word with yard 1 or with the yard before.
- A root has three different consonants, and any two of a yard's roots differ in at least two places.
- Action, doer, tool and place each have their own pair of vowels, and some have a prefix or an ending.
- A causing syllable goes outside the whole word. Yards 2, 3 and 4 show all three marks of causing.
- From yard 2 on, no consonant of a prefix, an ending or a causing syllable is in a root, or in another
  of them. The place has no prefix or ending on the side where the causing syllable goes, since the
  planks ask for a causing place before any has been overheard.
- The roots for eating and burning have different middle consonants, so that the two words that show
  doubling at the ribs can't be read as adding one letter.
- The lantern's irregular word is its regular form with letters dropped.
- A word has at most ten letters from a to z, and never three consonants or three vowels in a row.
  None is a command, "say", "please" or any other English word that the game prints.
- From yard 2 on, no root spells the consonants of one of the worst slurs and obscenities.

### What's typed
- The game prints no prompt. `quit` doesn't ask first, even as `quit?`. The end of the input ends
  the game without the options that lead back.
- A line holds one word. Case, "please" and a leading "say" are ignored. So are any spaces,
  punctuation, symbols (such as the grid's star or an emoji) and invisible characters around a word,
  and any of those is enough to set it apart from "please", "say" or "split".
- Nothing inside a word is dropped, so `mi-kadur` is in no pattern, and brings nothing.
- What follows "say" is said to the shipwright, even if it's a command, so `say quit` doesn't quit.
- `look`, `notebook`, `exit` and `?` stand for `job`, `words`, `quit` and `help`.
- Every letter but a, e, i, o and u is a consonant, including y.

### Play
- Another yard's word is only letters, judged by this yard's roots and patterns.
- If a pattern is right but the yard has no such root, she understands the pattern, says that she
  doesn't know the root, and brings nothing. `split` works on such a word too.
- Letters in no pattern are told their root if their consonants are that root's, apart from any that
  the yard's prefixes put in front or its endings put behind. If two roots fit, she names neither.
- The regular form of an irregular word gets the job done. She brings the thing, and corrects the word.
- Some jobs have several answers. A later job's answer, said early, has to be said again in its turn.
- A useful word is adopted whether or not a job asked for it. After each job but the last, the crew
  are heard using one word that was adopted earlier, oldest first, and each word only once.
- Each word has one scene, which is told again when an adopted word is repeated.
- A word that's neither in daily use nor useful is understood and noted, but not adopted.
- The examples in the first two hints are the earliest overheard words that fit. For an irregular
  word, the last hint gives the regular form, and adds the yard's form only if the player has met it.
- If nothing has been adopted by the launch, the ending has "The ship sails on the evening tide." and
  no list of words.
