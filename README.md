# Three Letters Build a Ship

A word game for the terminal. In this shipyard's language, as in Arabic, a word is a root of three
consonants woven into a pattern. From a few words that you overhear, you coin others, and the
shipwright brings you whatever they ought to mean. She corrects you where the yard's word is
irregular, and adopts your useful inventions. Thirteen jobs launch the ship.

    stet build
    tmp/main

The first job lets you overhear *dabak* (to strike), *midabuk* (a mallet) and *kadar* (to cut), and
asks for a saw:

    mikadur

      "Mikadur," says the shipwright. "A tool for cutting. That's a saw."

      She brings a saw, and gives you the other end. By noon you have a keel.

There are 14 roots and 8 patterns (action, doer, tool and place, each with or without causing), and
all 112 words bring something of their own. The yard is missing 31 of them.

| Type | To |
|-|-|
| any word | say it |
| `words` | list the words that you know, by root |
| `grid` | lay them out by root and pattern, with the gaps |
| `split WORD` | take a word apart |
| `job`, `ship` | hear the job again, or see the ship so far |
| `hint` | get a clue, then a bigger one, then the answer |
| `help`, `quit` | list these commands, or leave |

## What's proved
- Any three consonants, woven into any pattern, come apart into that same root and pattern.
- Any of the yard's roots in any pattern is understood as that word, at any point in any game. So is
  each irregular word.
- No two words are spelled alike, in their regular or irregular forms.
- An irregular word has one form. A word is corrected just when it's said in another form than the
  yard's, and the correction is the yard's form.
- A word that's listed as an answer to the job in hand finishes it, and no other word moves the work
  on.
- A word that's marked as useful is adopted as soon as it's said, and only once. No other word is.
- No finished job, noted word or adopted word is ever lost.

These are about the language and the state of the game. Reading a typed line, and the text that's
printed, are only tested.

## What's only tested
- Each job's answers can be worked out from the words overheard by then, and none is given away.
  That a hint has such a word to point to is also checked at run time.
- Each of the 112 words is answered with its meaning at every job, and no command hides a word.
- In generated games, the printed text keeps each irregular form and fits 78 columns, and the ship
  can still be launched.
- The notebook, the hints and the picture.

## The code
The language is in src/grammar.stet (patterns), src/lexicon.stet (roots and irregular words) and
src/senses.stet (meanings). src/jobs.stet has the jobs, and src/game.stet the rules of play.
src/session.stet turns each typed line into a reply, and only src/main.stet reads or prints.
