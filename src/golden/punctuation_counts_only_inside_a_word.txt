$ tmp/main

  THREE LETTERS BUILD A SHIP

  You have come to the yard to learn its language, and the shipwright has
  decided that you may as well be useful. She'll explain things in your
  tongue, but she'll only fetch what you ask for in hers.

  "Three consonants make a root," she says, "and the rest is pattern. If you
  haven't heard the word you want, build it. I'll bring you whatever it ought
  to mean."

  --- 1 of 13: Keel ----------------------------------------------------------

  An oak trunk lies where the keel should be. It's ten feet too long. You
  overhear:

    dabak       to strike. The foreman shouts it at a man with a peg.
    midabuk     a mallet. It's what the man asks for before he'll do it.
    kadar       to cut. It's chalked on the trunk, beside a line.

  "I can't bite through it. Ask me for a saw."

  Type a word to say it, or type help.

> mi-kadur

  The shipwright tilts her head. "I hear k-d-r in that, so it's about cutting.
  But it isn't in any pattern that I know."

> split(tavu)

  The word tavu is irregular, so it doesn't come apart. It means a lantern: a
  tool for making someone see.

> Please say “Mikadur”!

  "Mikadur," says the shipwright. "A tool for cutting. That's a saw."

  She brings a saw, and gives you the other end. By noon you have a keel.

                    =========================
                      /\       /\       /\

  --- 2 of 13: Timber --------------------------------------------------------

  The timber for the ribs has been delivered, to the far end of the yard. You
  overhear:

    dobik       a hammerer. The man with the mallet answers to it.
    kodir       a sawyer. They've started calling you this.
    tarab       to carry. The carter says it, pointing at the timber, and
                leaves.

  "Not with my back, and not with yours. Ask me for someone who carries
  things."

