$ tmp/main --job 1

  THREE LETTERS BUILD A SHIP

  You have come to the yard to learn its language, and the shipwright has
  decided that you may as well be useful. She'll explain things in your
  tongue, but she'll only fetch what you ask for in hers.

  "Three consonants make a root," she says, "and the rest is pattern. If you
  haven't heard the word you want, build it. I'll bring you whatever it ought
  to mean."

  --- 1 of 13: Keel ----------------------------------------------------------

  An oak trunk lies where the keel should be. It's ten feet too long. You
  overhear:

    dabak       to strike. The foreman shouts it at a man with a peg.
    midabuk     a mallet. It's what the man asks for before he'll do it.
    kadar       to cut. It's chalked on the trunk, beside a line.

  "I can't bite through it. Ask me for a saw."

  Type a word to say it, or type help.

> torib

  "Torib," says the shipwright. "One that carries. That's a porter."

  A porter arrives, and looks you over for a handle.

> ship

  So far, the ship is a tree.

> quit

  The shipwright waves you off with a mallet. "Come back with more words."

