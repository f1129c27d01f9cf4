$ tmp/main --yard 2 --job 11

  THREE LETTERS BUILD A SHIP

  This is yard 2, which has a language of its own.

  You have come to the yard to learn its language, and the shipwright has
  decided that you may as well be useful. She'll explain things in your
  tongue, but she'll only fetch what you ask for in hers.

  "Three consonants make a root," she says, "and the rest is pattern. If you
  haven't heard the word you want, build it. I'll bring you whatever it ought
  to mean."

  To see all that you've overheard at the jobs so far, type words.

  --- 11 of 13: Rudder -------------------------------------------------------

  The rudder is carved, and has nothing to hang on. You overhear:

    konoh       to know. An apprentice says it, and shakes his head.
    antu        the shipwright. She's the one he goes to ask. (The word is
                irregular.)

  "It needs iron pins, from the place where we got the nails. Do you remember
  what we call it?"

  (The nails came from a forge: a place for making something burn.)

  Type a word to say it, or type help.

> hint

  The three consonants that you need are in mogoz (to burn). Ask again for
  more.

> hint

  Weave them as in ramol (an anvil), whose root is r-m-l. To make it happen,
  put "da" in front of the whole word, as in dazotok (to feed). Ask again for
  the answer.

> hint

  Put m-g-z into da1a2o3, and you get damagoz.

> split damagoz

    damagoz
    ..m.g.z     root m-g-z: burning
    da.a.o.     pattern da1a2o3: causing place

  Together: a place for making something burn. But the yard says truspi.

> damagoz

  "Damagoz," says the shipwright. "A place for making something burn. That's a
  forge."

  "You built that by the rules, but we say truspi. The first smith came from
  over the sea, and brought the word with the tongs."

  The forge turns out two pins as thick as your arm. The rudder swings at a
  touch.

                                |
                               /|\
                             /  | \
                           /    |  \
                         /      |   \
                       /        |    \
                 (*) /__________|_____\
                  _____         |             ___/
                 |     \________|____________/  /
                /|_____________________________/
               /  \___________________________/
              /____\=========================/
                      /\       /\       /\

  --- 12 of 13: Haul ---------------------------------------------------------

  The ship has to be hauled to the slipway. Everyone pulls hard, each at a
  different moment. You overhear:

    retezif     a singer. There's one up the mast, and he knows nine verses.
    ratoz       a tavern. It's where he learned them.
    davanos     a slipway. It slopes down to the water, freshly greased.

  "They'd pull together if they sang. Find me someone or something to make
  them."

> quit

  The shipwright waves you off with a mallet. "Come back with more words."

  To go on from this job, start the game with --yard 2 --job 12.

