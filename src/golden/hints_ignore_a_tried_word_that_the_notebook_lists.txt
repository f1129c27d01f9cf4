$ tmp/main

  THREE LETTERS BUILD A SHIP

  You have come to the yard to learn its language, and the shipwright has
  decided that you may as well be useful. She'll explain things in your
  tongue, but she'll only fetch what you ask for in hers.

  "Three consonants make a root," she says, "and the rest is pattern. If you
  haven't heard the word you want, build it. I'll bring you whatever it ought
  to mean."

  --- 1 of 13: Keel ----------------------------------------------------------

  An oak trunk lies where the keel should be. It's ten feet too long. You
  overhear:

    dabak       to strike. The foreman shouts it at a man with a peg.
    midabuk     a mallet. It's what the man asks for before he'll do it.
    kadar       to cut. It's chalked on the trunk, beside a line.

  "I can't bite through it. Ask me for a saw."

  Type a word to say it, or type help.

> huseka

  "Huseka," says the shipwright. "A place for drying out. That's a sunny
  rock."

  She shows you a warm rock. The cormorant on it won't budge.

  "Nobody has ever called it that, and I doubt they will. But I knew what you
  meant."

> mikadur

  "Mikadur," says the shipwright. "A tool for cutting. That's a saw."

  She brings a saw, and gives you the other end. By noon you have a keel.

                    =========================
                      /\       /\       /\

  --- 2 of 13: Timber --------------------------------------------------------

  The timber for the ribs has been delivered, to the far end of the yard. You
  overhear:

    dobik       a hammerer. The man with the mallet answers to it.
    kodir       a sawyer. They've started calling you this.
    tarab       to carry. The carter says it, pointing at the timber, and
                leaves.

  "Not with my back, and not with yours. Ask me for someone who carries
  things."

> torib

  "Torib," says the shipwright. "One that carries. That's a porter."

  A porter arrives, and strolls off under half a tree. The pile is moved in an
  hour.

  --- 3 of 13: Lunch ---------------------------------------------------------

  The crew are having lunch on the keel. There's mustard in the joints. You
  overhear:

    dubeka      an anvil. It's where the hammerer goes to work.
    kudera      a sawpit. It's where the sawyers spend their days.
    namal       to eat. Someone says it with his mouth full.

  "They need somewhere else to do that. Ask me for a place that's meant for
  it."

> numela

  "Numela," says the shipwright. "A place for eating. That's a mess hall."

  She sets a door across two barrels, under a roof. The crew get off your
  keel.

  "We never had a word for that. We do now." She chalks numela on the yard
  wall.

  --- 4 of 13: Ribs ----------------------------------------------------------

  The ribs are cut, and perfectly straight. So far you are building a crate.
  You overhear:

    nammal      to feed. A boy is told to do it to the goat.
    ragaz       to burn. It's what the shavings won't do.
    raggaz      to kindle. It's what the stoker then does to them.
    galav       to bend, as a reed does. The reeds are doing it in the wind.

  "Oak won't bend by itself. Give the order to make it."

> gallav

  "Gallav," says the shipwright. "To make something bend. That's to bend
  something."

  Ten people lean on each rib until it sees reason. It begins to look like a
  ship.

                 |    |    |    |    |    |     /
                 |    |    |    |    |    |    /
                  \    \    \   |   /    /    /
                   \=========================/
                      /\       /\       /\

  Later, a stranger asks the way to the numela (a mess hall), and three people
  point.

  --- 5 of 13: Planks --------------------------------------------------------

  It has rained all week, and something is sprouting from the planks. You
  overhear:

    rogiz       a fire. The crew are huddled around one.
    roggiz      a stoker. They're shouting at him to make it bigger.
    hosik       the washing. It hangs on the line, trying to dry out.

  "Left alone, they'll take years. I want a place that makes them dry out."

> hint

  The three consonants that you need are in hosik (the washing). Ask again for
  more.

> hint

  Weave them as in dubeka (an anvil), whose root is d-b-k. To make it happen,
  double the middle consonant, as in nammal (to feed). Ask again for the
  answer.

> words

  d-b-k: striking
    dabak       to strike
    dobik       a hammerer
    midabuk     a mallet
    dubeka      an anvil

  k-d-r: cutting
    kadar       to cut
    kodir       a sawyer
    mikadur     a saw
    kudera      a sawpit

  t-r-b: carrying
    tarab       to carry
    torib       a porter

  n-m-l: eating
    namal       to eat
    numela      a mess hall (your word, adopted)
    nammal      to feed

  r-g-z: burning
    ragaz       to burn
    rogiz       a fire
    raggaz      to kindle
    roggiz      a stoker

  g-l-v: bending
    galav       to bend, as a reed does
    gallav      to bend something

  h-s-k: drying out
    hosik       the washing
    huseka      a sunny rock

  You have given the yard 1 of the 31 words that it was missing.

