$ tmp/main --job 8

  THREE LETTERS BUILD A SHIP

  You have come to the yard to learn its language, and the shipwright has
  decided that you may as well be useful. She'll explain things in your
  tongue, but she'll only fetch what you ask for in hers.

  "Three consonants make a root," she says, "and the rest is pattern. If you
  haven't heard the word you want, build it. I'll bring you whatever it ought
  to mean."

  To see all that you've overheard at the jobs so far, type words.

  --- 8 of 13: Sail ----------------------------------------------------------

  Two hundred yards of canvas have arrived, in strips. You overhear:

    mizaluf     a needle. The foreman says it loudly, having sat on one.
    zulefa      a sail loft. It's painted on a door at the top of the stairs.

  "I've seen your buttons. Ask me for a sailmaker."

  Type a word to say it, or type help.

> mitavul

  "Mitavul," says the shipwright. "A tool for seeing. That's a spyglass."

  She fits two lenses in a tube, and the far shore jumps closer.

  "We never had a word for that. We do now." She chalks mitavul on the yard
  wall.

> zolif

  "Zolif," says the shipwright. "One that sews. That's a sailmaker."

  The sailmaker comes down with a mouth full of pins, and the strips become a
  sail.

                                |
                               /|\
                             /  | \
                           /    |  \
                         /      |   \
                       /        |    \
                     /__________|_____\
                  _____         |             ___/
                 |     \________|____________/  /
                 |_____________________________/
                  \___________________________/
                   \=========================/
                      /\       /\       /\

  Later, you pass two riggers arguing over whose turn it is with the mitavul
  (a spyglass).

  --- 9 of 13: Night ---------------------------------------------------------

  The seams have to be caulked tonight, and it's pitch dark in the hold. You
  overhear:

    tovil       a lookout. He's paid to watch the sea.
    tuvela      a watchtower. It's where he does it from.

  "Eyes are no use down there. Ask me for a tool that will make you see."

> hint

  The three consonants that you need are in tovil (a lookout). Ask again for
  more.

