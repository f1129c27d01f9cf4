$ tmp/main --job 13 --yard 999

  THREE LETTERS BUILD A SHIP

  This is yard 999, which has a language of its own.

  You have come to the yard to learn its language, and the shipwright has
  decided that you may as well be useful. She'll explain things in your
  tongue, but she'll only fetch what you ask for in hers.

  "Three consonants make a root," she says, "and the rest is pattern. If you
  haven't heard the word you want, build it. I'll bring you whatever it ought
  to mean."

  To see all that you've overheard at the jobs so far, type words.

  --- 13 of 13: Launch -------------------------------------------------------

  The tide is high, the whole town is on the quay, and the goat has been given
  a ribbon. You overhear:

    tavuk       a cork float. A child is playing with one, off a fishing net.
    fatavek     the harbor. It's full to the brim, and waiting.

  "It's your ship as much as mine. Give the order to make her float."

  Type a word to say it, or type help.

> pallam

  The shipwright shrugs. "I only fetch what's asked for in yard talk: three
  consonants, woven into a pattern." (Type help if you're lost.)

> netivikoj

  "Netivikoj," says the shipwright. "To make something float. That's to
  launch."

  She knocks out the last wedge. The ship groans, slides, throws up a wall of
  water, and floats.

                                |>>>
                               /|\         v
                 v           /  | \           v
                           /    |  \
                         /      |   \
                       /        |    \
                 (*) /__________|_____\
                  _____         |             ___/
                 |     \________|____________/  /
                /|_____________________________/
               /  \___________________________/
            ~~~~~~~~~~~~~~~~~~~~~~~~~~~~~~~~~~~~~~~~~~
               ~~~      ~~~~      ~~~      ~~~~    ~

  The shipwright blows her nose. "People think that they're made of wood," she
  says.

  The ship sails on the evening tide.

  You have given the yard 0 of the 31 words that it was missing.

  Every yard on this coast has a language of its own. For the next one, start
  the game with --yard 1.

> words
