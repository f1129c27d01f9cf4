$ tmp/main

  THREE LETTERS BUILD A SHIP

  You have come to the yard to learn its language, and the shipwright has
  decided that you may as well be useful. She'll explain things in your
  tongue, but she'll only fetch what you ask for in hers.

  "Three consonants make a root," she says, "and the rest is pattern. If you
  haven't heard the word you want, build it. I'll bring you whatever it ought
  to mean."

  --- 1 of 13: Keel ----------------------------------------------------------

  An oak trunk lies where the keel should be. It's ten feet too long. You
  overhear:

    dabak       to strike. The foreman shouts it at a man with a peg.
    midabuk     a mallet. It's what the man asks for before he'll do it.
    kadar       to cut. It's chalked on the trunk, beside a line.

  "I can't bite through it. Ask me for a saw."

  Type a word to say it, or type help.

> mibattuz

  "That's well built," says the shipwright. "It's a tool for making something
  do b-t-z. But b-t-z isn't a root that we have in this yard, so I can't fetch
  it."

> split batas

    batas
    b.t.s       root b-t-s: not one of the yard's
    .a.a.       pattern 1a2a3: action

> split ruggeza

    ruggeza
    r.gg.z.     root r-g-z: burning
    .u..e.a     pattern 1u22e3a: causing place

  Together: a place for making something burn. But the yard says smidja.

> split saw

  That doesn't come apart into a root and a pattern.

> golliv

  "Golliv," says the shipwright. "One that makes something bend. That's a
  king."

  She sends for the king, before whom all bend. He's busy.

  "Nobody has ever called it that, and I doubt they will. But I knew what you
  meant."

> golliv

  "Golliv," says the shipwright. "One that makes something bend. That's a
  king."

  She sends for the king, before whom all bend. He's busy.

> nau

  "Nau," says the shipwright. "One that floats. That's a ship."

  She points at a ship far out. "One of mine. So is the one behind."

  "And you said it as we do. You'll pass for a local yet."

