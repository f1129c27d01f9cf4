# Reviews

The owner has since settled the questions in both of these reviews. No language changes on account
of near-spellings, which README.md warns of. The rudder and the hints have rules 10 and 11 in NOTES.md.

## 2027-01-09, at 227f27a
No bug found.

### What was tried
All of it was in the built program.
- In all 999 yards, with the words coined from what `words` shows: saying and splitting all 112, and
  starting at each of the 13 jobs, both to `quit` and to play to the launch with every hint. Each
  `quit` gave the right options, no line passed 78 columns, and no word was English that the game
  prints, or was shared with yard 1 or the yard before.
- 26 command lines, with edge, repeated, missing and oddly written numbers.
- About 60 odd lines: a byte order mark, CRLF, no last newline, control characters, accents, emoji,
  and commands mixed with "say", "split" and "please". Also the game's own output as its input.
- 20 MB lines of letters, "please", punctuation and bytes that aren't text took up to 1.5 s each.
  A 200 MB line took 15 s and about 800 MB of memory.
- A closed input, a folder as input and a full disk each gave a message and exit code 1.

### For the owner to decide
Both are gaps that README.md or NOTES.md already names. Worst first.

1. **Should two yards make a class type something that begins like a racial slur?** README.md says
   that a rude word that isn't on the list could turn up, and some do. These two are each the only
   answer to a job, so the ship can't be launched without them:
   - `--yard 430 --job 13`: the order to launch is `neggazoj`.
   - `--yard 667 --job 5`: the drying shed is `neggadif`, and she chalks it on the yard wall.

   Milder ones: `satan` is overheard at job 7 of yard 998. `fuher` (yard 701), `vomit` (240),
   `killer` (244) and `loser` (632) are words, and `spaski` is an irregular one in yard 372. This
   came from one search by hand, so there may be more. Replacing any of them changes that yard's
   language, which rule 7 says a number keeps.

2. **Should the rudder explain the nails to every player who skipped them?** Start with `--job 7`,
   and type `ruggeza`, `vorrin`, `zolif`, `mitavvul` and `suneza`. The first word is only answered
   with "She takes you to the forge, where it's always August." The rudder then asks for "the place
   where we got the nails", without the paragraph that says what that was, though nothing on the
   screen has tied the nails to the forge. NOTES.md says that it works this way. But a player who
   tried a word is told less than one who didn't, and has to guess from "iron pins" or take a hint,
   which strains rule 5.

## 2027-01-09, at 2dd4516
No bug found.

### What was tried
All of it was in the built program, and aimed at what the review above left out.
- Play at a terminal: each reply comes before the next line is typed. Also Ctrl-D at and in the
  middle of a line, Ctrl-C, suspending, resizing, backspace, an arrow key, pasting several lines,
  non-blocking input, two idle minutes, and a line that arrives through a pipe a byte at a time.
- Typing mistakes, in all 999 yards: every answer with one letter changed, dropped, doubled or
  swapped, unless that made another of the yard's words. That's 3.7 million lines, and none was taken
  for a word. Each that still fitted a pattern was told its unknown root. Of the rest, each that kept
  its consonants was told its root, and none was told another word's.
- Wandering, in all 999 yards: six random games each, from job 1 and from later jobs, with early,
  repeated and irregular words among hints and commands. The jobs, corrections, hints, the crew's
  echoes and the final wall matched a separate model. Each game gave the same text when run again
  with another locale, time zone and `COLUMNS`.
- Every yard's words, against about 100 more rude spellings.

Seen, and not counted as a bug: where causing is a syllable, an early word can put the answer's
letters inside the first hint. With `--yard 3 --job 7`, type `vusozar`, `gavofihar` and `hint`. The
clue is `vusozar`, and the answer is `vusoz`. The clue is another word, and doesn't finish the job.

### For the owner to decide
Both questions above are still open. This adds to the first, a gap that README.md names.

1. **Should a class have to type near-spellings of rude words?** They aren't confined to two yards.
   - The same start of a racial slur: `negguvoh` is one of two answers at `--yard 589 --job 7`, and
     she chalks it on the wall.
   - Words that a job asks for: `fegotenib` (`--yard 300 --job 6`, where `fegoten` is overheard),
     `topeniz` (`--yard 114 --job 3`, and chalked on the wall), `fuheritun` (`--yard 585 --job 13`)
     and `bopusik` (`--yard 51 --job 2`).
   - 73 words contain the Spanish `puta` or `puto`, such as `putom`, the only answer at
     `--yard 78 --job 8`.

   As before, replacing any of them changes that yard's language, which rule 7 says a number keeps.
