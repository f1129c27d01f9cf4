import ./lexicon { Irregular }
import ./phrasebook { Spelling, walkthrough }
import ./playing { each_quarter_of_the_yards, enter, played_up_to }
import ./screen { fits_the_screen, unwrapped }
import ./senses { sense }

test "a coinage is interpreted, and brought" {
  var session = Session.new()
  expect enter(edit session, "mizaluf")
    == "\"Mizaluf,\" says the shipwright. \"A tool for sewing. That's a needle.\" "
      + "She brings a needle that you could moor a dinghy to. "
      + "(That's the right pattern for the job, with another root.)"
}

test "the regular form of an irregular word is understood, and corrected" {
  var session = Session.new()
  reply = enter(edit session, "mitavvul")
  expect reply.contains("we say tavu.") and reply.contains("She brings a lantern")
  expect not enter(edit session, "tavu").contains("we say")
}

test "she says how much of a strange word she could follow" {
  var session = Session.new()
  expect enter(edit session, "mibattuz").contains("It's a tool for making something do b-t-z.")
  expect enter(edit session, "mikadar").contains("I hear k-d-r in that, so it's about cutting.")
  expect enter(edit session, "saw").contains("shrugs")
}

test "any bytes get a reply of plain text that fits the screen" (line: List<u8>) {
  var session = Session.new()
  reply = session.respond(line)
  expect not reply.is_blank() and fits_the_screen(reply)
  expect reply.lines().all(row => row.bytes.all(byte => ' ' <= byte <= '~'))
}

test "a finished job leads to the next" {
  var session = Session.new()
  expect session.opening().contains("Ask me for a saw.")
  reply = enter(edit session, "mikadur")
  expect reply.contains("you have a keel") and reply.contains("tarab to carry.")
  expect reply.ends_with(enter(edit session, "job"))
}

test "the game is over when the ship is launched, and no sooner" {
  var session = Session.new()
  for word in walkthrough {
    expect not session.is_over
    _ = enter(edit session, word)
  }

  expect session.is_over
}

test "a curiosity is understood, but not adopted" {
  var session = Session.new()
  reply = enter(edit session, "golliv")
  expect reply.contains("That's a king.") and reply.contains("I knew what you meant")
  expect session.game.adopted.is_empty()
}

test "at every job, every coinage is answered with what it means" {
  start = played_up_to(each(Job.all))
  for word in lexicon.all_words() {
    var session = copy start
    reply = enter(edit session, lexicon.original.regular_form(word).utf8_lossy())
    expect reply.lower_ascii().contains("{sense(word).gloss}.\"")
  }
}

type Move = coin(Word) | repeat(Word) | solve | words | grid | ship | job | hint

fn Move.line(self, session: Session) -> Text {
  match self {
    :coin(word) => lexicon.original.regular_form(word).utf8_lossy()
    :repeat(word) => lexicon.original.spell(word)
    :solve => walkthrough[session.game.jobs_done]
    :words => "words"
    :grid => "grid"
    :ship => "ship"
    :job => "job"
    :hint => "hint"
  }
}

test "however the game is played, irregular words keep their forms and the ship can be launched" (
  start: Job,
  moves: List<Move>,
) {
  var session = played_up_to(start)
  for move in moves + List.filled(Job.all.size, Move.solve) {
    if session.is_over { break }
    reply = session.respond(move.line(session))
    expect fits_the_screen(reply)

    // A hint shows how the rules would build the word. The shipwright repeats what was said, but
    // only to open her reply, where it has a capital.
    if move == :hint { continue }
    for irregular in Irregular.all {
      expect not reply.contains(lexicon.original.regular_form(irregular.word()).utf8_lossy())
    }
  }

  expect session.is_over
}

test "looking things up, and lines that aren't understood, leave the game as it was" {
  var session = played_up_to(:planks)
  was = copy session.game
  _ = session.respond(
    each("grid", "words", "job", "ship", "hint", "help", "", "two words", "oven", "mibatuz")
  )
  expect session.game == was and not session.is_over
}

test "splitting a word doesn't say it" {
  var session = Session.new()
  word = each("mikadur", "mitarub")  // the first job's answer, and a useful word
  expect enter(edit session, "split {word}").starts_with("{word} ")
  expect session.game == Game.new(lexicon.original)
}

test "in every yard, each word is brought, split and corrected in the yard's own words" {
  set_time_limit(120s)
  for yard in each_quarter_of_the_yards() {
    var session = Session.new(yard)
    for word, spelling in phrasebook.spellings_in(yard) {
      Spelling { coined, said } = spelling
      split = session.respond("split {coined}")
      expect split.contains("root {session.game.language.root(word.idea).dashed()}:")
      expect split.contains(": {word.pattern.name()}\n") and fits_the_screen(split)

      reply = session.respond(coined)
      expect unwrapped(reply).lower_ascii().contains("{sense(word).gloss}.\"")
      expect unwrapped(reply).contains("but we say {said}.") == (said != coined)
      expect fits_the_screen(reply)
    }

    expect fits_the_screen(session.respond("grid") + session.respond("words"))
  }
}

test "another yard's word is judged by this yard's roots and patterns" {
  var session = Session.new(each(2, 3, 4))
  was = copy session.game
  for _, spelling in phrasebook.spellings_in(1) {
    reply = enter(edit session, spelling.said)
    expect ["shrugs", "isn't in any pattern", "isn't a root"].any(phrase => reply.contains(phrase))
  }

  expect session.game == was
}
