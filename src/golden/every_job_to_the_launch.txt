$ tmp/main --yard 1

  THREE LETTERS BUILD A SHIP

  You have come to the yard to learn its language, and the shipwright has
  decided that you may as well be useful. She'll explain things in your
  tongue, but she'll only fetch what you ask for in hers.

  "Three consonants make a root," she says, "and the rest is pattern. If you
  haven't heard the word you want, build it. I'll bring you whatever it ought
  to mean."

  --- 1 of 13: Keel ----------------------------------------------------------

  An oak trunk lies where the keel should be. It's ten feet too long. You
  overhear:

    dabak       to strike. The foreman shouts it at a man with a peg.
    midabuk     a mallet. It's what the man asks for before he'll do it.
    kadar       to cut. It's chalked on the trunk, beside a line.

  "I can't bite through it. Ask me for a saw."

  Type a word to say it, or type help.

> mikadur

  "Mikadur," says the shipwright. "A tool for cutting. That's a saw."

  She brings a saw, and gives you the other end. By noon you have a keel.

                    =========================
                      /\       /\       /\

  --- 2 of 13: Timber --------------------------------------------------------

  The timber for the ribs has been delivered, to the far end of the yard. You
  overhear:

    dobik       a hammerer. The man with the mallet answers to it.
    kodir       a sawyer. They've started calling you this.
    tarab       to carry. The carter says it, pointing at the timber, and
                leaves.

  "Not with my back, and not with yours. Ask me for someone who carries
  things."

> torib

  "Torib," says the shipwright. "One that carries. That's a porter."

  A porter arrives, and strolls off under half a tree. The pile is moved in an
  hour.

  --- 3 of 13: Lunch ---------------------------------------------------------

  The crew are having lunch on the keel. There's mustard in the joints. You
  overhear:

    dubeka      an anvil. It's where the hammerer goes to work.
    kudera      a sawpit. It's where the sawyers spend their days.
    namal       to eat. Someone says it with his mouth full.

  "They need somewhere else to do that. Ask me for a place that's meant for
  it."

> numela

  "Numela," says the shipwright. "A place for eating. That's a mess hall."

  She sets a door across two barrels, under a roof. The crew get off your
  keel.

  "We never had a word for that. We do now." She chalks numela on the yard
  wall.

  --- 4 of 13: Ribs ----------------------------------------------------------

  The ribs are cut, and perfectly straight. So far you are building a crate.
  You overhear:

    nammal      to feed. A boy is told to do it to the goat.
    ragaz       to burn. It's what the shavings won't do.
    raggaz      to kindle. It's what the stoker then does to them.
    galav       to bend, as a reed does. The reeds are doing it in the wind.

  "Oak won't bend by itself. Give the order to make it."

> gallav

  "Gallav," says the shipwright. "To make something bend. That's to bend
  something."

  Ten people lean on each rib until it sees reason. It begins to look like a
  ship.

                 |    |    |    |    |    |     /
                 |    |    |    |    |    |    /
                  \    \    \   |   /    /    /
                   \=========================/
                      /\       /\       /\

  Later, a stranger asks the way to the numela (a mess hall), and three people
  point.

  --- 5 of 13: Planks --------------------------------------------------------

  It has rained all week, and something is sprouting from the planks. You
  overhear:

    rogiz       a fire. The crew are huddled around one.
    roggiz      a stoker. They're shouting at him to make it bigger.
    hosik       the washing. It hangs on the line, trying to dry out.

  "Left alone, they'll take years. I want a place that makes them dry out."

> husseka

  "Husseka," says the shipwright. "A place for making something dry out.
  That's a drying shed."

  She puts up a roof with slatted walls. In a week the planks ring like bells.

  "We never had a word for that. We do now." She chalks husseka on the yard
  wall.

  --- 6 of 13: Nails ---------------------------------------------------------

  The planks are ready to go on, and the yard has eleven nails. You overhear:

    rugeza      a hearth. A fire burns quietly there, by itself.
    mikaddur    a whetstone. It's what makes a chisel cut.
    bruna       a cook. She's the one who makes the crew eat. (The word is
                irregular.)

  "We need four thousand, and a hearth won't do. Where do we make a fire burn
  white hot?"

> ruggeza

  "Ruggeza," says the shipwright. "A place for making something burn. That's a
  forge."

  "You built that by the rules, but we say smidja. The first smith came from
  over the sea, and brought the word with the tongs."

  The forge roars for three days, and the hull is nailed tight from stem to
  stern.

                  _____                       ___/
                 |     \_____________________/  /
                 |_____________________________/
                  \___________________________/
                   \=========================/
                      /\       /\       /\

  Later, you hear an old hand say that there has always been a husseka (a
  drying shed) here.

  --- 7 of 13: Mast ----------------------------------------------------------

  The mast lies beside the hull. Forty people have tried to lift it, and are
  lying beside it. You overhear:

    mivarun     a ladder. A painter asks for it, to get up to the deck.
    vorin       the tide. It creeps up the harbor wall twice a day.

  "I need something that will make it go up. Or someone. I'm not proud."

> vorrin

  "Vorrin," says the shipwright. "One that makes something rise. That's a
  hoister."

  She finds the largest woman in the county, and hands her a rope. The mast
  goes up.

  "We never had a word for that. We do now." She chalks vorrin on the yard
  wall.

                                |
                                |
                                |
                                |
                                |
                                |
                                |
                  _____         |             ___/
                 |     \________|____________/  /
                 |_____________________________/
                  \___________________________/
                   \=========================/
                      /\       /\       /\

  --- 8 of 13: Sail ----------------------------------------------------------

  Two hundred yards of canvas have arrived, in strips. You overhear:

    mizaluf     a needle. The foreman says it loudly, having sat on one.
    zulefa      a sail loft. It's painted on a door at the top of the stairs.

  "I've seen your buttons. Ask me for a sailmaker."

> zolif

  "Zolif," says the shipwright. "One that sews. That's a sailmaker."

  The sailmaker comes down with a mouth full of pins, and the strips become a
  sail.

                                |
                               /|\
                             /  | \
                           /    |  \
                         /      |   \
                       /        |    \
                     /__________|_____\
                  _____         |             ___/
                 |     \________|____________/  /
                 |_____________________________/
                  \___________________________/
                   \=========================/
                      /\       /\       /\

  Later, a child tells you that she's going to be a vorrin (a hoister) when
  she grows up.

  --- 9 of 13: Night ---------------------------------------------------------

  The seams have to be caulked tonight, and it's pitch dark in the hold. You
  overhear:

    tovil       a lookout. He's paid to watch the sea.
    tuvela      a watchtower. It's where he does it from.

  "Eyes are no use down there. Ask me for a tool that will make you see."

> mitavvul

  "Mitavvul," says the shipwright. "A tool for making someone see. That's a
  lantern."

  "You built that by the rules, but we say tavu. It was regular once, but it's
  been shouted down so many hatches that it wore away."

  She brings a lantern. You caulk every seam, and by mistake one of your
  sleeves.

                                |
                               /|\
                             /  | \
                           /    |  \
                         /      |   \
                       /        |    \
                 (*) /__________|_____\
                  _____         |             ___/
                 |     \________|____________/  /
                 |_____________________________/
                  \___________________________/
                   \=========================/
                      /\       /\       /\

  --- 10 of 13: Rest ---------------------------------------------------------

  After that night, the crew are too tired to sleep. One of them is varnishing
  his lunch. You overhear:

    soniz       the cat. It hasn't opened its eyes since the keel was laid.

  "Get them to sleep, and I don't care how. A tool, a place, a person: invent
  something."

> suneza

  "Suneza," says the shipwright. "A place for sleeping. That's a bunkhouse."

  She nails wide shelves in a shed, and files the crew away on them until
  morning.

  "We never had a word for that. We do now." She chalks suneza on the yard
  wall.

  --- 11 of 13: Rudder -------------------------------------------------------

  The rudder is carved, and has nothing to hang on. You overhear:

    marak       to know. An apprentice says it, and shakes his head.
    usta        the shipwright. She's the one he goes to ask. (The word is
                irregular.)

  "It needs iron pins, from the place where we got the nails. Do you remember
  what we call it?"

> smidja

  "Smidja," says the shipwright. "A place for making something burn. That's a
  forge."

  The forge turns out two pins as thick as your arm. The rudder swings at a
  touch.

  "And you said it as we do. You'll pass for a local yet."

                                |
                               /|\
                             /  | \
                           /    |  \
                         /      |   \
                       /        |    \
                 (*) /__________|_____\
                  _____         |             ___/
                 |     \________|____________/  /
                /|_____________________________/
               /  \___________________________/
              /____\=========================/
                      /\       /\       /\

  Later, a stranger asks the way to the suneza (a bunkhouse), and three people
  point.

  --- 12 of 13: Haul ---------------------------------------------------------

  The ship has to be hauled to the slipway. Everyone pulls hard, each at a
  different moment. You overhear:

    yodil       a singer. There's one up the mast, and he knows nine verses.
    yudela      a tavern. It's where he learned them.
    pullema     a slipway. It slopes down to the water, freshly greased.

  "They'd pull together if they sang. Find me someone or something to make
  them."

> miyaddul

  "Miyaddul," says the shipwright. "A tool for making someone sing. That's a
  fiddle."

  She strings a cigar box, and strikes up. The ship moves a yard with every
  chorus.

  "We never had a word for that. We do now." She chalks miyaddul on the yard
  wall.

  --- 13 of 13: Launch -------------------------------------------------------

  The tide is high, the whole town is on the quay, and the goat has been given
  a ribbon. You overhear:

    mipalum     a cork float. A child is playing with one, off a fishing net.
    pulema      the harbor. It's full to the brim, and waiting.

  "It's your ship as much as mine. Give the order to make her float."

> pallam

  "Pallam," says the shipwright. "To make something float. That's to launch."

  She knocks out the last wedge. The ship groans, slides, throws up a wall of
  water, and floats.

                                |>>>
                               /|\         v
                 v           /  | \           v
                           /    |  \
                         /      |   \
                       /        |    \
                 (*) /__________|_____\
                  _____         |             ___/
                 |     \________|____________/  /
                /|_____________________________/
               /  \___________________________/
            ~~~~~~~~~~~~~~~~~~~~~~~~~~~~~~~~~~~~~~~~~~
               ~~~      ~~~~      ~~~      ~~~~    ~

  The shipwright blows her nose. "People think that they're made of wood," she
  says.

  The ship sails on the evening tide, but your words stay on the yard wall:

    numela      a mess hall
    husseka     a drying shed
    vorrin      a hoister
    suneza      a bunkhouse
    miyaddul    a fiddle

  You have given the yard 5 of the 31 words that it was missing.

  Every yard on this coast has a language of its own. For the next one, start
  the game with --yard 2.

