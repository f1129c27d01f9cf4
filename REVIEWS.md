# Reviews

## 2027-01-09, at 227f27a
No bug found.

### What was tried
All of it was in the built program.
- In all 999 yards, with the words coined from what `words` shows: saying and splitting all 112, and
  starting at each of the 13 jobs, both to `quit` and to play to the launch with every hint. Each
  `quit` gave the right options, no line passed 78 columns, and no word was English that the game
  prints, or was shared with yard 1 or the yard before.
- 26 command lines, with edge, repeated, missing and oddly written numbers.
- About 60 odd lines: a byte order mark, CRLF, no last newline, control characters, accents, emoji,
  and commands mixed with "say", "split" and "please". Also the game's own output as its input.
- 20 MB lines of letters, "please", punctuation and bytes that aren't text took up to 1.5 s each.
  A 200 MB line took 15 s and about 800 MB of memory.
- A closed input, a folder as input and a full disk each gave a message and exit code 1.

### For the owner to decide
Both are gaps that README.md or NOTES.md already names. Worst first.

1. **Should two yards make a class type something that begins like a racial slur?** README.md says
   that a rude word that isn't on the list could turn up, and some do. These two are each the only
   answer to a job, so the ship can't be launched without them:
   - `--yard 430 --job 13`: the order to launch is `neggazoj`.
   - `--yard 667 --job 5`: the drying shed is `neggadif`, and she chalks it on the yard wall.

   Milder ones: `satan` is overheard at job 7 of yard 998. `fuher` (yard 701), `vomit` (240),
   `killer` (244) and `loser` (632) are words, and `spaski` is an irregular one in yard 372. This
   came from one search by hand, so there may be more. Replacing any of them changes that yard's
   language, which rule 7 says a number keeps.

2. **Should the rudder explain the nails to every player who skipped them?** Start with `--job 7`,
   and type `ruggeza`, `vorrin`, `zolif`, `mitavvul` and `suneza`. The first word is only answered
   with "She takes you to the forge, where it's always August." The rudder then asks for "the place
   where we got the nails", without the paragraph that says what that was, though nothing on the
   screen has tied the nails to the forge. NOTES.md says that it works this way. But a player who
   tried a word is told less than one who didn't, and has to guess from "iron pins" or take a hint,
   which strains rule 5.
