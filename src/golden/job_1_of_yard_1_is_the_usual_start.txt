$ tmp/main --job 1 --yard 1

  THREE LETTERS BUILD A SHIP

  You have come to the yard to learn its language, and the shipwright has
  decided that you may as well be useful. She'll explain things in your
  tongue, but she'll only fetch what you ask for in hers.

  "Three consonants make a root," she says, "and the rest is pattern. If you
  haven't heard the word you want, build it. I'll bring you whatever it ought
  to mean."

  --- 1 of 13: Keel ----------------------------------------------------------

  An oak trunk lies where the keel should be. It's ten feet too long. You
  overhear:

    dabak       to strike. The foreman shouts it at a man with a peg.
    midabuk     a mallet. It's what the man asks for before he'll do it.
    kadar       to cut. It's chalked on the trunk, beside a line.

  "I can't bite through it. Ask me for a saw."

  Type a word to say it, or type help.

> mikadur

  "Mikadur," says the shipwright. "A tool for cutting. That's a saw."

  She brings a saw, and gives you the other end. By noon you have a keel.

                    =========================
                      /\       /\       /\

  --- 2 of 13: Timber --------------------------------------------------------

  The timber for the ribs has been delivered, to the far end of the yard. You
  overhear:

    dobik       a hammerer. The man with the mallet answers to it.
    kodir       a sawyer. They've started calling you this.
    tarab       to carry. The carter says it, pointing at the timber, and
                leaves.

  "Not with my back, and not with yours. Ask me for someone who carries
  things."

> torib

  "Torib," says the shipwright. "One that carries. That's a porter."

  A porter arrives, and strolls off under half a tree. The pile is moved in an
  hour.

  --- 3 of 13: Lunch ---------------------------------------------------------

  The crew are having lunch on the keel. There's mustard in the joints. You
  overhear:

    dubeka      an anvil. It's where the hammerer goes to work.
    kudera      a sawpit. It's where the sawyers spend their days.
    namal       to eat. Someone says it with his mouth full.

  "They need somewhere else to do that. Ask me for a place that's meant for
  it."

