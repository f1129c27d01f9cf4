$ tmp/main --yard 3 --job 7

  THREE LETTERS BUILD A SHIP

  This is yard 3, which has a language of its own.

  You have come to the yard to learn its language, and the shipwright has
  decided that you may as well be useful. She'll explain things in your
  tongue, but she'll only fetch what you ask for in hers.

  "Three consonants make a root," she says, "and the rest is pattern. If you
  haven't heard the word you want, build it. I'll bring you whatever it ought
  to mean."

  To see all that you've overheard at the jobs so far, type words.

  --- 7 of 13: Mast ----------------------------------------------------------

  The mast lies beside the hull. Forty people have tried to lift it, and are
  lying beside it. You overhear:

    gavofih     a ladder. A painter asks for it, to get up to the deck.
    vufoh       the tide. It creeps up the harbor wall twice a day.

  "I need something that will make it go up. Or someone. I'm not proud."

  Type a word to say it, or type help.

> vusozar

  "Vusozar," says the shipwright. "One that makes someone sew. That's a nail
  that sticks out."

  She shows you the nail that has torn every pair of trousers here.

  "Nobody has ever called it that, and I doubt they will. But I knew what you
  meant."

  (That's the right pattern for the job, with another root.)

> gavofihar

  "Gavofihar," says the shipwright. "A tool for making something rise. That's
  a crane."

  She rigs a pole, a pulley and a crank. One apprentice raises the mast,
  eating a bun.

  "We never had a word for that. We do now." She chalks gavofihar on the yard
  wall.

                                |
                                |
                                |
                                |
                                |
                                |
                                |
                  _____         |             ___/
                 |     \________|____________/  /
                 |_____________________________/
                  \___________________________/
                   \=========================/
                      /\       /\       /\

  --- 8 of 13: Sail ----------------------------------------------------------

  Two hundred yards of canvas have arrived, in strips. You overhear:

    gavosiz     a needle. The foreman says it loudly, having sat on one.
    navisaz     a sail loft. It's painted on a door at the top of the stairs.

  "I've seen your buttons. Ask me for a sailmaker."

> hint

  The three consonants that you need are in gavosiz (a needle). Ask again for
  more.

> hint

  Weave them as in pujoh (a hammerer), whose root is p-j-h. Ask again for the
  answer.

> hint

  Put v-s-z into 1u2o3, and you get vusoz.

