$ tmp/main --yard 7

  THREE LETTERS BUILD A SHIP

  This is yard 7, which has a language of its own.

  You have come to the yard to learn its language, and the shipwright has
  decided that you may as well be useful. She'll explain things in your
  tongue, but she'll only fetch what you ask for in hers.

  "Three consonants make a root," she says, "and the rest is pattern. If you
  haven't heard the word you want, build it. I'll bring you whatever it ought
  to mean."

  --- 1 of 13: Keel ----------------------------------------------------------

  An oak trunk lies where the keel should be. It's ten feet too long. You
  overhear:

    pivek       to strike. The foreman shouts it at a man with a peg.
    rapavak     a mallet. It's what the man asks for before he'll do it.
    hizeg       to cut. It's chalked on the trunk, beside a line.

  "I can't bite through it. Ask me for a saw."

  Type a word to say it, or type help.

> rahazag

  "Rahazag," says the shipwright. "A tool for cutting. That's a saw."

  She brings a saw, and gives you the other end. By noon you have a keel.

                    =========================
                      /\       /\       /\

  --- 2 of 13: Timber --------------------------------------------------------

  The timber for the ribs has been delivered, to the far end of the yard. You
  overhear:

    pivak       a hammerer. The man with the mallet answers to it.
    hizag       a sawyer. They've started calling you this.
    linez       to carry. The carter says it, pointing at the timber, and
                leaves.

  "Not with my back, and not with yours. Ask me for someone who carries
  things."

> linaz

  "Linaz," says the shipwright. "One that carries. That's a porter."

  A porter arrives, and strolls off under half a tree. The pile is moved in an
  hour.

  --- 3 of 13: Lunch ---------------------------------------------------------

  The crew are having lunch on the keel. There's mustard in the joints. You
  overhear:

    povok       an anvil. It's where the hammerer goes to work.
    hozog       a sawpit. It's where the sawyers spend their days.
    kites       to eat. Someone says it with his mouth full.

  "They need somewhere else to do that. Ask me for a place that's meant for
  it."

> kotos

  "Kotos," says the shipwright. "A place for eating. That's a mess hall."

  She sets a door across two barrels, under a roof. The crew get off your
  keel.

  "We never had a word for that. We do now." She chalks kotos on the yard
  wall.

  --- 4 of 13: Ribs ----------------------------------------------------------

  The ribs are cut, and perfectly straight. So far you are building a crate.
  You overhear:

    kittes      to feed. A boy is told to do it to the goat.
    tinem       to burn. It's what the shavings won't do.
    tinnem      to kindle. It's what the stoker then does to them.
    sijeh       to bend, as a reed does. The reeds are doing it in the wind.

  "Oak won't bend by itself. Give the order to make it."

> exit

  The shipwright waves you off with a mallet. "Come back with more words."

  To go on from this job, start the game with --yard 7 --job 4.

