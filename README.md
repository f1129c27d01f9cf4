# Three Letters Build a Ship

A word game for the terminal. In this shipyard's language, as in Arabic, a word is a root of three
consonants woven into a pattern. From a few words that you overhear, you coin others, and the
shipwright brings you whatever they ought to mean. She corrects you where the yard's word is
irregular, and adopts your useful inventions. Thirteen jobs launch the ship.

    stet build
    tmp/main            # yard 1
    tmp/main --yard 7   # any yard from 1 to 999
    tmp/main --job 4    # any job from 1 to 13

In yard 1, the first job lets you overhear *dabak* (to strike), *midabuk* (a mallet) and *kadar* (to cut), and
asks for a saw:

    mikadur

      "Mikadur," says the shipwright. "A tool for cutting. That's a saw."

      She brings a saw, and gives you the other end. By noon you have a keel.

There are 14 roots and 8 patterns (action, doer, tool and place, each with or without causing), and
all 112 words bring something of their own. The yard is missing 31 of them.

| Type | To |
|-|-|
| any word | say it |
| `words` | list the words that you know, by root |
| `grid` | lay them out by root and pattern, with the gaps |
| `split WORD` | take a word apart |
| `job`, `ship` | hear the job again, or see the ship so far |
| `hint` | get a clue, then a bigger one, then the answer |
| `help`, `quit` | list these commands, or leave |

## Other yards
Each of the 999 yards has the same jobs and meanings, and a language of its own: other roots, other
patterns and other irregular words. It marks causing by doubling the middle consonant, by a syllable
in front, or by one at the end. A number always gives the same language, so a class can share one.

New words are checked against a short, fixed list of English slurs and obscenities, in
src/taboo.stet. A rude word that isn't on it, or is rude in another language, could still turn up.
Yard 1 is older than the list, and keeps *hassak* and *mihassuk*.

Near-spellings of rude words do turn up, sometimes as a job's only answer, so **a teacher should play
a yard through before giving it to a class.** Pass over yards 114, 300, 430, 585, 589 and 667, and
there may be others. No language is changed on that account, since classes rely on a number keeping
its language, and no list would catch them all.

## Starting at a later job
Nothing is saved, but `--job N` starts at job N, in any yard. From job 2 on, `quit` tells you the
options that lead back, such as `--yard 7 --job 4`. The earlier jobs count as done, and their stories
aren't told again. `ship` draws what they built, and `words` lists what was overheard at them.
If you start after the nails, the rudder tells you where they came from.

Your inventions aren't carried over: each game starts with nothing said, and nothing adopted.

## What's proved
Of any yard's language:
- Any three consonants, woven into any pattern, come apart into that same root and pattern.
- No two words are spelled alike, in their regular or irregular forms.
- An irregular word has one form, which fits none of the yard's patterns.

These follow from a check that's run on every language as it's made: its patterns have their vowels
in different arrangements, its roots differ, and its irregular words differ and fit no pattern. One
that fails is drawn again. That every yard does get a language is only tested, for all 999.

Of saying a word, at any point in any game:
- Any of the yard's roots in any pattern is understood as that word. So is each irregular word. No
  other letters are taken for a word, and letters that aren't understood change nothing.
- The regular form of an irregular word is corrected to the yard's form. No other word is corrected.
- A word that's listed as an answer to the job in hand finishes it, and no other word moves the work
  on. Every job has such an answer.
- Your notebook, which `words` shows, has every word that's listed as overheard at the jobs so far.
  The only others that it gains are the words that you say.
- The notebook has clues to each answer to the job in hand: a word with its root, a word of its kind
  (action, doer, tool or place), and a causing word if it needs one. They're overheard and regular,
  and don't finish the job themselves. That they're enough to work out the answer is only tested.
- The first two hints at a job are the ones that you'd get straight after starting there, whatever
  you've said. That they don't spell out an answer is only tested.
- A word that's marked as useful is adopted as soon as it's said, and only once. No other word is.

Of a whole sitting:
- It's played in the language of the yard that was asked for, and nothing that's typed changes that.
- It starts at the job that was asked for, with nothing adopted. The notebook has just what's listed
  as overheard up to that job.
- Wherever you stop, starting again with the same yard and the number of the job in hand brings you
  back to that job, in the same language. That `quit` prints those two numbers is only tested.
- No finished job, noted word or adopted word is ever lost, whatever is typed.
- A line that's read as a word says it once. No other line, including `split`, changes the jobs
  done, the notebook or the adopted words.
- If a line is all ASCII, the word that's said or split is some part of that line, case aside.
- No line that's read is skipped, and the opening and each reply are written out whole. The
  program goes on until `quit`, the launch or the end of the input, unless input or output fails.
- Nothing that's typed makes the program panic, short of using up the memory.

The proofs leave these to the tests:
- Reading what you type: the options, which command a line is, and which part of it is the word.
- What a reply says on the screen.
- That the game never hangs, whether it's making a language or answering a line.
- The tables of meanings and jobs, and looking things up in them: which words answer a job, are
  overheard, or are useful.
- Which roots, patterns and irregular words a yard gets.

## What's only tested
In every one of the 999 yards:
- The language matches a recorded fingerprint, differs from all the others, and shares no word with
  yard 1 or the yard before.
- Its roots, patterns and irregular words keep the rules in NOTES.md. Every word can be typed, and
  none is English that the game prints. None is on a second list of rude words, but for yard 1's two.
- A learner who sees only the screen coins every answer without hints. The learner tries several
  readings of the clues, and fails if they disagree. It's told which meaning a job wants. It plays
  from job 1 and from one later job, and in yards 1 to 4 from every job.
- Every regular word is split, understood and corrected in the yard's own words, within 78 columns.
  If one wrong vowel puts it outside every pattern, its root is still heard.
- The first two hints never spell out an answer, even inside a longer word. The last gives it.
- At every job but the first, `quit` gives the yard and that job's number.

The command line is tested by examples, and the wording of each mark of causing in yards 2, 3 and 4.
Yards 1, 7 and 999 are played a job at a time, each from the options that the last `quit` gave.
The generated games below are played in yard 1 and in a sample of others, from job 1 and from later
ones. The rest is tested in yard 1:
- The spelling of all 112 words, and each job's answers, against a phrasebook written by hand.
- Each job prints all that's overheard. No answer is given away by being overheard, or spelled in a
  job or a scene.
- Each word, in either form and at every job, is answered with its meaning and brings just its own
  thing. Its correction is printed just when it's due.
- `split` shows every regular word's root and pattern, and says that an irregular word has none.
- In generated games, the job in hand, the word list, the grid, the adoptions, the crew's echoes and
  the ending match a plain model. The text keeps each irregular form and fits 78 columns. Whatever
  has been said, the rudder says where the nails came from just if the game started after them.
- Every word can be typed, with capitals, and no command hides one. No space, punctuation, emoji or
  "please" around a word changes what happens, and no letter, digit or accent is dropped from it.
- A later start shows its own job alone, and the ship so far.
- The hints, the nudges, the picture, and the replies to words that aren't understood.

Whether a meaning or a scene suits its word is a matter of English. The tests only check the meanings
of the jobs' answers and overheard words, and the history of each irregular word.

## The code
The language is in src/grammar.stet (patterns), src/lexicon.stet (roots and irregular words) and
src/senses.stet (meanings). Yard 1's is written out in the lexicon, and src/yards.stet draws the
others. src/jobs.stet has the jobs, and src/game.stet the rules of play.
src/session.stet turns each typed line into a reply, and only src/main.stet reads or prints.

Beside each module's own tests, src/learner.tests and src/model.tests play whole games from the
screen, and src/manners.tests tries what may be typed around a word. src/phrasebook.tests has yard
1's hand-written spellings and answers, and src/english.tests compares every yard with the prose.
