$ tmp/main --yard 2

  THREE LETTERS BUILD A SHIP

  This is yard 2, which has a language of its own.

  You have come to the yard to learn its language, and the shipwright has
  decided that you may as well be useful. She'll explain things in your
  tongue, but she'll only fetch what you ask for in hers.

  "Three consonants make a root," she says, "and the rest is pattern. If you
  haven't heard the word you want, build it. I'll bring you whatever it ought
  to mean."

  --- 1 of 13: Keel ----------------------------------------------------------

  An oak trunk lies where the keel should be. It's ten feet too long. You
  overhear:

    romol       to strike. The foreman shouts it at a man with a peg.
    peramil     a mallet. It's what the man asks for before he'll do it.
    zolor       to cut. It's chalked on the trunk, beside a line.

  "I can't bite through it. Ask me for a saw."

  Type a word to say it, or type help.

> datezelif

  "Datezelif," says the shipwright. "One that makes someone carry. That's a
  foreman."

  The foreman arrives, carrying nothing.

> pezalir

  "Pezalir," says the shipwright. "A tool for cutting. That's a saw."

  She brings a saw, and gives you the other end. By noon you have a keel.

                    =========================
                      /\       /\       /\

  --- 2 of 13: Timber --------------------------------------------------------

  The timber for the ribs has been delivered, to the far end of the yard. You
  overhear:

    remelif     a hammerer. The man with the mallet answers to it.
    zelerif     a sawyer. They've started calling you this.
    tozol       to carry. The carter says it, pointing at the timber, and
                leaves.

  "Not with my back, and not with yours. Ask me for someone who carries
  things."

> hint

  The three consonants that you need are in tozol (to carry). Ask again for
  more.

