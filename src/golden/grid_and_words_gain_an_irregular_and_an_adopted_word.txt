$ tmp/main

  THREE LETTERS BUILD A SHIP

  You have come to the yard to learn its language, and the shipwright has
  decided that you may as well be useful. She'll explain things in your
  tongue, but she'll only fetch what you ask for in hers.

  "Three consonants make a root," she says, "and the rest is pattern. If you
  haven't heard the word you want, build it. I'll bring you whatever it ought
  to mean."

  --- 1 of 13: Keel ----------------------------------------------------------

  An oak trunk lies where the keel should be. It's ten feet too long. You
  overhear:

    dabak       to strike. The foreman shouts it at a man with a peg.
    midabuk     a mallet. It's what the man asks for before he'll do it.
    kadar       to cut. It's chalked on the trunk, beside a line.

  "I can't bite through it. Ask me for a saw."

  Type a word to say it, or type help.

> grid

                    action      doer        tool        place
  d-b-k  strike     dabak       .           midabuk     .
  k-d-r  cut        kadar       .           .           .

  Each dot is a word that you could coin.

> mitavvul

  "Mitavvul," says the shipwright. "A tool for making someone see. That's a
  lantern."

  "You built that by the rules, but we say tavu. It was regular once, but it's
  been shouted down so many hatches that it wore away."

  She brings a lantern, and the moth that goes with it.

> mitarub

  "Mitarub," says the shipwright. "A tool for carrying. That's a wheelbarrow."

  She bolts a wheel to a crate. The porters gather in silence.

  "We never had a word for that. We do now." She chalks mitarub on the yard
  wall.

  (That's the right pattern for the job, with another root.)

> mitarub

  "Mitarub," says the shipwright. "A tool for carrying. That's a wheelbarrow."

  She bolts a wheel to a crate. The porters gather in silence.

  (That's the right pattern for the job, with another root.)

> grid

                    action      doer        tool        place
  d-b-k  strike     dabak       .           midabuk     .
  k-d-r  cut        kadar       .           .           .
  t-r-b  carry      .           .           mitarub     .

  causing
  t-v-l  see        .           .           tavu*       .

  Each dot is a word that you could coin. A star marks an irregular word.

> words

  d-b-k: striking
    dabak       to strike
    midabuk     a mallet

  k-d-r: cutting
    kadar       to cut

  t-r-b: carrying
    mitarub     a wheelbarrow (your word, adopted)

  t-v-l: seeing
    tavu        a lantern (irregular)

  You have given the yard 1 of the 31 words that it was missing.

