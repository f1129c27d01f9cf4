$ tmp/main --job 4

  THREE LETTERS BUILD A SHIP

  You have come to the yard to learn its language, and the shipwright has
  decided that you may as well be useful. She'll explain things in your
  tongue, but she'll only fetch what you ask for in hers.

  "Three consonants make a root," she says, "and the rest is pattern. If you
  haven't heard the word you want, build it. I'll bring you whatever it ought
  to mean."

  To see all that you've overheard at the jobs so far, type words.

  --- 4 of 13: Ribs ----------------------------------------------------------

  The ribs are cut, and perfectly straight. So far you are building a crate.
  You overhear:

    nammal      to feed. A boy is told to do it to the goat.
    ragaz       to burn. It's what the shavings won't do.
    raggaz      to kindle. It's what the stoker then does to them.
    galav       to bend, as a reed does. The reeds are doing it in the wind.

  "Oak won't bend by itself. Give the order to make it."

  Type a word to say it, or type help.

> galav

  "Galav," says the shipwright. "To bend, as a reed does."

  She bows from the waist. Something clicks.

  (Very near! But your word doesn't say that it's made to happen.)

> golliv

  "Golliv," says the shipwright. "One that makes something bend. That's a
  king."

  She sends for the king, before whom all bend. He's busy.

  "Nobody has ever called it that, and I doubt they will. But I knew what you
  meant."

  (That's the right root for the job, in another pattern.)

> kaddar

  "Kaddar," says the shipwright. "To make something cut. That's to sharpen."

  She sharpens a chisel until it can split a hair, and does.

  (That's the right pattern for the job, with another root.)

> ship

                    =========================
                      /\       /\       /\

> quit

  The shipwright waves you off with a mallet. "Come back with more words."

  To go on from this job, start the game with --yard 1 --job 4.

