$ tmp/main

  THREE LETTERS BUILD A SHIP

  You have come to the yard to learn its language, and the shipwright has
  decided that you may as well be useful. She'll explain things in your
  tongue, but she'll only fetch what you ask for in hers.

  "Three consonants make a root," she says, "and the rest is pattern. If you
  haven't heard the word you want, build it. I'll bring you whatever it ought
  to mean."

  --- 1 of 13: Keel ----------------------------------------------------------

  An oak trunk lies where the keel should be. It's ten feet too long. You
  overhear:

    dabak       to strike. The foreman shouts it at a man with a peg.
    midabuk     a mallet. It's what the man asks for before he'll do it.
    kadar       to cut. It's chalked on the trunk, beside a line.

  "I can't bite through it. Ask me for a saw."

  Type a word to say it, or type help.

> ?

  Compare the words that you overhear. Related words share three consonants,
  and words of the same kind share what's woven around them. Type any word to
  say it. A wrong one costs nothing, and may be a word that the yard has been
  missing.

    words       list the words that you know, by root
    grid        lay them out by root and pattern, with the gaps
    split WORD  take a word apart
    job         hear the job in hand again
    ship        see how the ship is coming along
    hint        get a clue, then a bigger one, then the answer
    quit        leave the yard

> look

  --- 1 of 13: Keel ----------------------------------------------------------

  An oak trunk lies where the keel should be. It's ten feet too long. You
  overhear:

    dabak       to strike. The foreman shouts it at a man with a peg.
    midabuk     a mallet. It's what the man asks for before he'll do it.
    kadar       to cut. It's chalked on the trunk, beside a line.

  "I can't bite through it. Ask me for a saw."

> notebook

  d-b-k: striking
    dabak       to strike
    midabuk     a mallet

  k-d-r: cutting
    kadar       to cut

  You have given the yard 0 of the 31 words that it was missing.

> ship

  So far, the ship is a tree.

>

  The shipwright waits. Type a word to say it, or type help.

> bring me a saw

  "One word at a time," says the shipwright. (Or type help.)

> say quit

  The shipwright shrugs. "I only fetch what's asked for in yard talk: three
  consonants, woven into a pattern." (Type help if you're lost.)

> Quit?

  The shipwright waves you off with a mallet. "Come back with more words."

> mikadur
