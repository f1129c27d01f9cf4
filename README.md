# Three Letters Build a Ship

This is a word game for the terminal, for anyone who's curious about how languages such as Arabic
build their words. In its shipyard's invented language, a word is a root of three consonants woven
into a pattern. From a few words that you overhear, you coin others, and the shipwright brings you
whatever they ought to mean. She corrects you where the yard's word is irregular, and adopts your
useful inventions. After thirteen jobs, the ship is launched.

## How to play
Build the game with `stet build`, and start it with `tmp/main`. Then type one word on each line.

The first job asks for a saw. You overhear that *dabak*, to strike, gives *midabuk*, a mallet. So
*kadar*, to cut, ought to give *mikadur*. This command starts a game and says that word:

```sh
echo mikadur | tmp/main
```

It prints the opening and the first job, and then the shipwright's reply and the second job:

```text

  THREE LETTERS BUILD A SHIP

  You have come to the yard to learn its language, and the shipwright has
  decided that you may as well be useful. She'll explain things in your
  tongue, but she'll only fetch what you ask for in hers.

  "Three consonants make a root," she says, "and the rest is pattern. If you
  haven't heard the word you want, build it. I'll bring you whatever it ought
  to mean."

  --- 1 of 13: Keel ----------------------------------------------------------

  An oak trunk lies where the keel should be. It's ten feet too long. You
  overhear:

    dabak       to strike. The foreman shouts it at a man with a peg.
    midabuk     a mallet. It's what the man asks for before he'll do it.
    kadar       to cut. It's chalked on the trunk, beside a line.

  "I can't bite through it. Ask me for a saw."

  Type a word to say it, or type help.


  "Mikadur," says the shipwright. "A tool for cutting. That's a saw."

  She brings a saw, and gives you the other end. By noon you have a keel.

                    =========================
                      /\       /\       /\

  --- 2 of 13: Timber --------------------------------------------------------

  The timber for the ribs has been delivered, to the far end of the yard. You
  overhear:

    dobik       a hammerer. The man with the mallet answers to it.
    kodir       a sawyer. They've started calling you this.
    tarab       to carry. The carter says it, pointing at the timber, and
                leaves.

  "Not with my back, and not with yours. Ask me for someone who carries
  things."

```

The language has 14 roots and 8 patterns. A pattern makes an action, a doer, a tool or a place, each
with or without causing, as "to feed" is "to make someone eat". All 112 words bring something of
their own, and 31 of them are useful words that the yard is missing.

| Type | To |
|-|-|
| any word | say it |
| `words` | list the words in your notebook, by root |
| `grid` | lay them out by root and pattern, with the gaps |
| `split WORD` | take a word apart, without saying it |
| `job`, `ship` | hear the job again, or see the ship so far |
| `hint` | get a clue, then a bigger one, then the answer |
| `help`, `quit` | list these commands, or leave |

### Other yards
`tmp/main --yard 7` starts in yard 7 instead of yard 1. Each of the 999 yards has the same jobs and
meanings, but its own roots, patterns and irregular words. A yard marks causing in one of three
ways: it doubles the middle consonant, puts a syllable in front, or puts one at the end. A number
always gives the same language, so a class can share one.

From yard 2 on, no word contains anything on a short, fixed list of English slurs and obscenities,
in src/taboo.stet. A rude word that isn't on it, or is rude in another language, could still turn
up. Yard 1 is older than the list, and keeps *hassak* and *mihassuk*.

Near-spellings of rude words do turn up, sometimes as a job's only answer, so **a teacher should play
a yard through before giving it to a class.** Pass over yards 114, 300, 430, 585, 589 and 667, and
there may be others. No language is changed on that account, since classes rely on a number keeping
its language, and no list would catch them all.

### Starting at a later job
A game isn't saved, but `tmp/main --job 4` starts at job 4, and so on up to 13, in any yard. From
job 2 on, `quit` tells you the options that lead back, such as `--yard 7 --job 4`.

The earlier jobs count as done, and their stories aren't told. `ship` draws what they built, and
`words` lists what was overheard at them. Their answers and your inventions aren't carried over,
since each game starts with nothing said and nothing adopted.

## What's proved
`stet prove` proves these rules for every yard and every game.

**Words come apart.** Any three consonants, woven into any pattern, come apart into that same root
and pattern. No two words are spelled alike. An irregular word has one form, which fits no pattern.
All this rests on a check that each language has to pass as it's made, or else be drawn again.

**Coinages are understood.** Any of the yard's roots in any pattern is understood as that word, and
so is each irregular word. No other letters are taken for a word. A word is corrected just when it's
the regular form of an irregular one. A useful word is adopted when it's first said, and no other is.

**There's no dead end.** Every job has an answer. Saying one finishes the job, and nothing else does.
Your notebook holds just what you've overheard and said. For each answer to the job in hand, that
includes an overheard word with its root, one of its kind, such as a tool, and a causing word if it
needs one. The first two hints don't depend on what you've said.

**Nothing is lost.** No line that you type loses a finished job, a noted word or an adopted word, or
changes the language. Only saying a word adds to them. A game starts in the yard and at the job that
were asked for, so those two numbers lead back to where you left off.

**The game doesn't crash.** Nothing that you type makes it panic, short of using up the memory. It
answers every line until `quit`, the launch or the end of the input, unless input or output fails.

## What's only tested
`stet test --thorough --scripts` runs the tests. They cover these things, which the proofs don't.

**The languages are tested in all 999 yards.** Each yard gets a language, which differs from the
others, matches a recorded fingerprint and keeps the rules in NOTES.md. No word is English that the
game prints, and only yard 1's two are on a second list of rude words.

**That the clues are enough is tested in all of them too.** A simulated learner, who's told which
meaning a job wants, coins every answer from the screen without hints. It plays from job 1 and from
one later job. Other tests check in every yard that the first two hints never spell out an answer,
that the last one gives it, and that `quit` prints the right numbers.

**The tables and the wording are tested mostly in yard 1.** The proofs take on trust which words
answer a job, are overheard or are useful, and say nothing of how a reply reads. Yard 1's spellings,
answers and overheard words are compared with a handwritten phrasebook. Generated games in a sample
of yards are compared with a plain model, and some whole games with transcripts, to the letter.

**Reading what you type is tested.** That covers the options, the commands, and picking a word out
from the punctuation around it. That the game never hangs is only tested too.

No test can tell whether a meaning or a scene suits its word, which is a matter of English.

## The code
The code is all in src/, and only main.stet reads or prints.

| To change | Look in |
|-|-|
| the patterns, the roots and yard 1's words, or the meanings | grammar.stet, lexicon.stet, senses.stet |
| how the other yards' languages are drawn | yards.stet, taboo.stet |
| the jobs, or the rules of play | jobs.stet, game.stet |
| how a line is read, and which reply it gets | commands.stet, session.stet |
| what the shipwright says about a word | shipwright.stet |
| the opening, how a job is told, a later start, the farewell or the ending | story.stet |
| the hints, or the clues that they use | hints.stet, clues.stet |
| `words`, `grid` and `split`, the ship's picture, or the layout | notebook.stet, picture.stet, page.stet |

A module's tests are beside it, so the hints are tested in hints.tests. These files span modules:
- learner.tests and model.tests play whole games from the screen.
- phrasebook.tests has yard 1's handwritten spellings and answers.
- manners.tests tries what may be typed around a word.
- english.tests compares every yard's words with the prose.
- playing.tests and screen.tests have the helpers that the tests share.

Each file in src/golden/ is the transcript of one game, and main.tests plays them all. test/run.sh
gives the built program very long lines and very long games.
