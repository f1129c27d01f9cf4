import ./lexicon { Irregular }
import ./phrasebook { Spelling, walkthrough }
import ./playing { each_quarter_of_the_yards, enter, finish_job, played_up_to }
import ./screen { fits_the_screen, paragraphs, unwrapped }
import ./senses { sense }

test "a coinage is interpreted, and brought" {
  var session = Session.new()
  expect enter(edit session, "mizaluf")
    == "\"Mizaluf,\" says the shipwright. \"A tool for sewing. That's a needle.\" "
      + "She brings a needle that you could moor a dinghy to. "
      + "(That's the right pattern for the job, with another root.)"
}

test "the regular form of an irregular word is understood, and corrected" {
  var session = Session.new()
  reply = enter(edit session, "mitavvul")
  expect reply.contains("we say tavu.") and reply.contains("She brings a lantern")
  expect not enter(edit session, "tavu").contains("we say")
}

test "she says how much of a strange word she could follow" {
  var session = Session.new()
  expect enter(edit session, "mibattuz").contains("It's a tool for making something do b-t-z.")
  expect enter(edit session, "mikadar").contains("I hear k-d-r in that, so it's about cutting.")
  expect enter(edit session, "saw").contains("shrugs")
}

test "any bytes get a reply of plain text that fits the screen" (line: List<u8>) {
  var session = Session.new()
  reply = session.respond(line)
  expect not reply.is_blank() and fits_the_screen(reply)
  expect reply.lines().all(row => row.bytes.all(byte => ' ' <= byte <= '~'))
}

test "a finished job leads to the next" {
  var session = Session.new()
  expect session.opening().contains("Ask me for a saw.")
  reply = enter(edit session, "mikadur")
  expect reply.contains("you have a keel") and reply.contains("tarab to carry.")
  expect reply.ends_with(enter(edit session, "job"))
}

test "the game is over when the ship is launched, and no sooner" {
  var session = Session.new()
  for word in walkthrough {
    expect not session.is_over
    _ = enter(edit session, word)
  }

  expect session.is_over
}

test "a useful invention is adopted once, and comes back in the crew's mouths" {
  var session = Session.new()
  expect enter(edit session, "mitarub").contains("She chalks mitarub on the yard wall.")
  expect not enter(edit session, "mitarub").contains("chalks")
  expect enter(edit session, "words").contains("mitarub a wheelbarrow (your word, adopted)")
  expect enter(edit session, "words").contains("You have given the yard 1 of the 31 words")
  expect enter(edit session, "mikadur").contains("whose turn it is with the mitarub")
  expect not enter(edit session, "torib").contains("mitarub")
}

test "a word that was adopted earlier comes back, even after the job that it finishes" {
  var session = Session.new()
  for word in ["mitarub", "migaluv", "numela", "mikadur", "torib"] { _ = enter(edit session, word) }
  expect enter(edit session, "numela").contains("Later, a stranger asks the way to the numela")
}

test "she doesn't say that the yard has no word for a mess hall after adopting one" {
  var session = played_up_to(:timber)
  expect enter(edit session, "numela").contains("She chalks numela on the yard wall.")
  reply = enter(edit session, "torib")
  expect reply.contains("asks the way to the numela") and reply.contains("3 of 13: Lunch")
  expect not reply.contains("never had")
}

test "a word that has only just been adopted waits for the next job" {
  var session = played_up_to(:lunch)
  expect not enter(edit session, "numela").contains("Later,")
  expect enter(edit session, "gallav").contains("Later, a stranger asks the way to the numela")
}

test "a curiosity is understood, but not adopted" {
  var session = Session.new()
  reply = enter(edit session, "golliv")
  expect reply.contains("That's a king.") and reply.contains("I knew what you meant")
  expect session.game.adopted.is_empty()
}

test "the ending lists the adopted words" {
  var session = Session.new(), reply = ""
  for word in walkthrough { reply = enter(edit session, word) }
  expect reply.contains(
    "numela a mess hall husseka a drying shed mivarrun a crane misanuz a hammock yoddil a shanty"
  )
  expect reply.contains("You have given the yard 5 of the 31 words")
}

test "at every job, every coinage is answered with what it means" {
  start = played_up_to(each(Job.all))
  for word in lexicon.all_words() {
    var session = copy start
    reply = enter(edit session, lexicon.original.regular_form(word).utf8_lossy())
    expect reply.lower_ascii().contains("{sense(word).gloss}.\"")
  }
}

type Move = coin(Word) | repeat(Word) | solve | words | grid | ship | job | hint

fn Move.line(self, session: Session) -> Text {
  match self {
    :coin(word) => lexicon.original.regular_form(word).utf8_lossy()
    :repeat(word) => lexicon.original.spell(word)
    :solve => walkthrough[session.game.jobs_done]
    :words => "words"
    :grid => "grid"
    :ship => "ship"
    :job => "job"
    :hint => "hint"
  }
}

test "however the game is played, irregular words keep their forms and the ship can be launched" (
  start: Job,
  moves: List<Move>,
) {
  var session = played_up_to(start)
  for move in moves + List.filled(Job.all.size, Move.solve) {
    if session.is_over { break }
    reply = session.respond(move.line(session))
    expect fits_the_screen(reply)

    // A hint shows how the rules would build the word. The shipwright repeats what was said, but
    // only to open her reply, where it has a capital.
    if move == :hint { continue }
    for irregular in Irregular.all {
      expect not reply.contains(lexicon.original.regular_form(irregular.word()).utf8_lossy())
    }
  }

  expect session.is_over
}

test "looking things up, and lines that aren't understood, leave the game as it was" {
  var session = played_up_to(:planks)
  was = copy session.game
  _ = session.respond(
    each("grid", "words", "job", "ship", "hint", "help", "", "two words", "oven", "mibatuz")
  )
  expect session.game == was and not session.is_over
}

test "splitting a word doesn't say it" {
  var session = Session.new()
  word = each("mikadur", "mitarub")  // the first job's answer, and a useful word
  expect enter(edit session, "split {word}").starts_with("{word} ")
  expect session.game == Game.new(lexicon.original)
}

test "any yard but the first is named after the title" {
  expect paragraphs(Session.new(1).opening())[1].starts_with("You have come to the yard")
  yard = each(2, 7, 999)
  expect paragraphs(Session.new(yard).opening())[..2]
    == ["THREE LETTERS BUILD A SHIP", "This is yard {yard}, which has a language of its own."]
}

test "the launch ends by naming the next yard" {
  (yard, next) = each((1, 2), (7, 8), (998, 999), (999, 1))
  var session = Session.new(yard), reply = ""
  for _ in Job.all { reply = finish_job(edit session) }
  expect paragraphs(reply).last()
    == "Every yard on this coast has a language of its own. "
      + "For the next one, start the game with --yard {next}."
}

test "in every yard, each word is brought, split and corrected in the yard's own words" {
  set_time_limit(120s)
  for yard in each_quarter_of_the_yards() {
    var session = Session.new(yard)
    for word, spelling in phrasebook.spellings_in(yard) {
      Spelling { coined, said } = spelling
      split = session.respond("split {coined}")
      expect split.contains("root {session.game.language.root(word.idea).dashed()}:")
      expect split.contains(": {word.pattern.name()}\n") and fits_the_screen(split)

      reply = session.respond(coined)
      expect unwrapped(reply).lower_ascii().contains("{sense(word).gloss}.\"")
      expect unwrapped(reply).contains("but we say {said}.") == (said != coined)
      expect fits_the_screen(reply)
    }

    expect fits_the_screen(session.respond("grid") + session.respond("words"))
  }
}

test "another yard's word is judged by this yard's roots and patterns" {
  var session = Session.new(each(2, 3, 4))
  was = copy session.game
  for _, spelling in phrasebook.spellings_in(1) {
    reply = enter(edit session, spelling.said)
    expect ["shrugs", "isn't in any pattern", "isn't a root"].any(phrase => reply.contains(phrase))
  }

  expect session.game == was
}

test "a game that starts at the ribs has a keel, and no word of the player's" {
  var session = Session.new(start: :ribs)
  opening = unwrapped(session.opening())
  expect opening.contains("--- 4 of 13: Ribs ---")
  expect not ["oak trunk", "timber", "lunch"].any(story => opening.lower_ascii().contains(story))
  expect enter(edit session, "ship") == `========================= /\ /\ /\`
  expect enter(edit session, "words")
    .ends_with("You have given the yard 0 of the 31 words that it was missing.")

  reply = enter(edit session, "gallav")
  expect reply.contains("5 of 13: Planks") and not reply.contains("Later,")
  expect enter(edit session, "quit").ends_with("start the game with --yard 1 --job 5.")
}

test "a later start shows only its own job, and the ship as the earlier jobs left it" {
  start = each(Job.all)
  var started = Session.new(start: start), played = played_up_to(start)
  opening = unwrapped(started.opening())
  for job in Job.all {
    expect opening.contains(job.script().setting) == (job == start)
  }

  expect opening.contains(enter(edit played, "job"))
  expect started.respond("ship") == played.respond("ship")
}

test "with nothing adopted, the ending has no list" {
  var session = Session.new(start: :launch)
  expect session.respond("pallam").ends_with(
    "\n\n  The ship sails on the evening tide.\n\n"
      + "  You have given the yard 0 of the 31 words that it was missing.\n\n"
      + "  Every yard on this coast has a language of its own. For the next one, start\n"
      + "  the game with --yard 2.\n\n"
  )
  expect session.is_over
}

test "in every yard, quit names the yard and the job in hand, from the second job on" {
  set_time_limit(120s)
  farewell = "\n  The shipwright waves you off with a mallet. \"Come back with more words.\"\n\n"
  for yard in 1..=999 {
    var session = Session.new(yard)
    for index in 0..Job.all.size {
      way_back =
        "  To go on from this job, start the game with --yard {yard} --job {index + 1}.\n\n"
      var leaver = copy session
      expect leaver.respond("quit") == if index == 0 { farewell } else { farewell + way_back }
      _ = finish_job(edit session)
    }
  }
}

const reminder = "(The nails came from a forge: a place for making something burn.)"

test "the rudder says where the nails came from, if the game started after them" {
  start = each(Job.all)
  var session = Session.new(start: start)
  var reply = unwrapped(session.opening())
  for job in Job.all[Int(start)..] {
    is_due = job == :rudder and Int(start) > Int(Job.nails)
    for shown in [reply, enter(edit session, "job")] {
      expect shown.contains(reminder) == is_due
      if is_due {
        expect not shown.contains("smidja") and not shown.contains("ruggeza")
      }
    }

    reply = enter(edit session, walkthrough[Int(job)])
  }
}

test "the rudder explains the nails even to a player who has asked for a forge" {
  var session = Session.new(start: :rest)
  expect enter(edit session, "ruggeza").contains("we say smidja")
  reply = enter(edit session, "misanuz")
  expect reply.contains("11 of 13: Rudder") and reply.contains(reminder)
}
