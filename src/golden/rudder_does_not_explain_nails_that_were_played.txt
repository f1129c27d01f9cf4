$ tmp/main --job 6

  THREE LETTERS BUILD A SHIP

  You have come to the yard to learn its language, and the shipwright has
  decided that you may as well be useful. She'll explain things in your
  tongue, but she'll only fetch what you ask for in hers.

  "Three consonants make a root," she says, "and the rest is pattern. If you
  haven't heard the word you want, build it. I'll bring you whatever it ought
  to mean."

  To see all that you've overheard at the jobs so far, type words.

  --- 6 of 13: Nails ---------------------------------------------------------

  The planks are ready to go on, and the yard has eleven nails. You overhear:

    rugeza      a hearth. A fire burns quietly there, by itself.
    mikaddur    a whetstone. It's what makes a chisel cut.
    bruna       a cook. She's the one who makes the crew eat. (The word is
                irregular.)

  "We need four thousand, and a hearth won't do. Where do we make a fire burn
  white hot?"

  Type a word to say it, or type help.

> ruggeza

  "Ruggeza," says the shipwright. "A place for making something burn. That's a
  forge."

  "You built that by the rules, but we say smidja. The first smith came from
  over the sea, and brought the word with the tongs."

  The forge roars for three days, and the hull is nailed tight from stem to
  stern.

                  _____                       ___/
                 |     \_____________________/  /
                 |_____________________________/
                  \___________________________/
                   \=========================/
                      /\       /\       /\

  --- 7 of 13: Mast ----------------------------------------------------------

  The mast lies beside the hull. Forty people have tried to lift it, and are
  lying beside it. You overhear:

    mivarun     a ladder. A painter asks for it, to get up to the deck.
    vorin       the tide. It creeps up the harbor wall twice a day.

  "I need something that will make it go up. Or someone. I'm not proud."

> vorrin

  "Vorrin," says the shipwright. "One that makes something rise. That's a
  hoister."

  She finds the largest woman in the county, and hands her a rope. The mast
  goes up.

  "We never had a word for that. We do now." She chalks vorrin on the yard
  wall.

                                |
                                |
                                |
                                |
                                |
                                |
                                |
                  _____         |             ___/
                 |     \________|____________/  /
                 |_____________________________/
                  \___________________________/
                   \=========================/
                      /\       /\       /\

  --- 8 of 13: Sail ----------------------------------------------------------

  Two hundred yards of canvas have arrived, in strips. You overhear:

    mizaluf     a needle. The foreman says it loudly, having sat on one.
    zulefa      a sail loft. It's painted on a door at the top of the stairs.

  "I've seen your buttons. Ask me for a sailmaker."

> zolif

  "Zolif," says the shipwright. "One that sews. That's a sailmaker."

  The sailmaker comes down with a mouth full of pins, and the strips become a
  sail.

                                |
                               /|\
                             /  | \
                           /    |  \
                         /      |   \
                       /        |    \
                     /__________|_____\
                  _____         |             ___/
                 |     \________|____________/  /
                 |_____________________________/
                  \___________________________/
                   \=========================/
                      /\       /\       /\

  Later, a child tells you that she's going to be a vorrin (a hoister) when
  she grows up.

  --- 9 of 13: Night ---------------------------------------------------------

  The seams have to be caulked tonight, and it's pitch dark in the hold. You
  overhear:

    tovil       a lookout. He's paid to watch the sea.
    tuvela      a watchtower. It's where he does it from.

  "Eyes are no use down there. Ask me for a tool that will make you see."

> mitavvul

  "Mitavvul," says the shipwright. "A tool for making someone see. That's a
  lantern."

  "You built that by the rules, but we say tavu. It was regular once, but it's
  been shouted down so many hatches that it wore away."

  She brings a lantern. You caulk every seam, and by mistake one of your
  sleeves.

                                |
                               /|\
                             /  | \
                           /    |  \
                         /      |   \
                       /        |    \
                 (*) /__________|_____\
                  _____         |             ___/
                 |     \________|____________/  /
                 |_____________________________/
                  \___________________________/
                   \=========================/
                      /\       /\       /\

  --- 10 of 13: Rest ---------------------------------------------------------

  After that night, the crew are too tired to sleep. One of them is varnishing
  his lunch. You overhear:

    soniz       the cat. It hasn't opened its eyes since the keel was laid.

  "Get them to sleep, and I don't care how. A tool, a place, a person: invent
  something."

> suneza

  "Suneza," says the shipwright. "A place for sleeping. That's a bunkhouse."

  She nails wide shelves in a shed, and files the crew away on them until
  morning.

  "We never had a word for that. We do now." She chalks suneza on the yard
  wall.

  --- 11 of 13: Rudder -------------------------------------------------------

  The rudder is carved, and has nothing to hang on. You overhear:

    marak       to know. An apprentice says it, and shakes his head.
    usta        the shipwright. She's the one he goes to ask. (The word is
                irregular.)

  "It needs iron pins, from the place where we got the nails. Do you remember
  what we call it?"

> job

  --- 11 of 13: Rudder -------------------------------------------------------

  The rudder is carved, and has nothing to hang on. You overhear:

    marak       to know. An apprentice says it, and shakes his head.
    usta        the shipwright. She's the one he goes to ask. (The word is
                irregular.)

  "It needs iron pins, from the place where we got the nails. Do you remember
  what we call it?"

