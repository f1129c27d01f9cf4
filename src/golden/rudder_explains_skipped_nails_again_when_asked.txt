$ tmp/main --job 10

  THREE LETTERS BUILD A SHIP

  You have come to the yard to learn its language, and the shipwright has
  decided that you may as well be useful. She'll explain things in your
  tongue, but she'll only fetch what you ask for in hers.

  "Three consonants make a root," she says, "and the rest is pattern. If you
  haven't heard the word you want, build it. I'll bring you whatever it ought
  to mean."

  To see all that you've overheard at the jobs so far, type words.

  --- 10 of 13: Rest ---------------------------------------------------------

  After that night, the crew are too tired to sleep. One of them is varnishing
  his lunch. You overhear:

    soniz       the cat. It hasn't opened its eyes since the keel was laid.

  "Get them to sleep, and I don't care how. A tool, a place, a person: invent
  something."

  Type a word to say it, or type help.

> smidja

  "Smidja," says the shipwright. "A place for making something burn. That's a
  forge."

  She takes you to the forge, where it's always August.

  "And you said it as we do. You'll pass for a local yet."

  (That's the right pattern for the job, with another root.)

> suneza

  "Suneza," says the shipwright. "A place for sleeping. That's a bunkhouse."

  She nails wide shelves in a shed, and files the crew away on them until
  morning.

  "We never had a word for that. We do now." She chalks suneza on the yard
  wall.

  --- 11 of 13: Rudder -------------------------------------------------------

  The rudder is carved, and has nothing to hang on. You overhear:

    marak       to know. An apprentice says it, and shakes his head.
    usta        the shipwright. She's the one he goes to ask. (The word is
                irregular.)

  "It needs iron pins, from the place where we got the nails. Do you remember
  what we call it?"

  (The nails came from a forge: a place for making something burn.)

> job

  --- 11 of 13: Rudder -------------------------------------------------------

  The rudder is carved, and has nothing to hang on. You overhear:

    marak       to know. An apprentice says it, and shakes his head.
    usta        the shipwright. She's the one he goes to ask. (The word is
                irregular.)

  "It needs iron pins, from the place where we got the nails. Do you remember
  what we call it?"

  (The nails came from a forge: a place for making something burn.)

> ruggeza

  "Ruggeza," says the shipwright. "A place for making something burn. That's a
  forge."

  "You built that by the rules, but we say smidja. The first smith came from
  over the sea, and brought the word with the tongs."

  The forge turns out two pins as thick as your arm. The rudder swings at a
  touch.

                                |
                               /|\
                             /  | \
                           /    |  \
                         /      |   \
                       /        |    \
                 (*) /__________|_____\
                  _____         |             ___/
                 |     \________|____________/  /
                /|_____________________________/
               /  \___________________________/
              /____\=========================/
                      /\       /\       /\

  Later, a stranger asks the way to the suneza (a bunkhouse), and three people
  point.

  --- 12 of 13: Haul ---------------------------------------------------------

  The ship has to be hauled to the slipway. Everyone pulls hard, each at a
  different moment. You overhear:

    yodil       a singer. There's one up the mast, and he knows nine verses.
    yudela      a tavern. It's where he learned them.
    pullema     a slipway. It slopes down to the water, freshly greased.

  "They'd pull together if they sang. Find me someone or something to make
  them."

