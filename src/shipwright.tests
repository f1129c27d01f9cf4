// These go through a whole session, since what matters is what reaches the player.
import ./jobs { Job }
import ./phrasebook { Spelling, coinage, finishes, yard_word }
import ./playing { each_quarter_of_the_yards, enter, played_up_to }
import ./screen { fits_the_screen, paragraphs, unwrapped }
import ./session { Session }

// --- Words that she understands

test "a coinage is interpreted, and brought" {
  var session = Session.new()
  expect enter(edit session, "mizaluf")
    == "\"Mizaluf,\" says the shipwright. \"A tool for sewing. That's a needle.\" "
      + "She brings a needle that you could moor a dinghy to. "
      + "(That's the right pattern for the job, with another root.)"
}

test "a curiosity is understood, but not adopted" {
  var session = Session.new()
  reply = enter(edit session, "golliv")
  expect reply.contains("That's a king.") and reply.contains("I knew what you meant")
  expect session.game.adopted.is_empty()
}

test "at every job, she brings what was asked for in either form, and nothing else" {
  job = each(Job.all)
  start = played_up_to(job)
  words = lexicon.all_words()
  deeds = words.map(word => sense(word).scene)
    + Job.all.flat_map(any_job => any_job.script().answers.map(answer => answer.outcome))

  for word in words {
    deed = if finishes(job, word) {
      job.script().answers.first_where(answer => answer.word == word)?.outcome
        else panic("unlisted")
    } else {
      sense(word).scene
    }

    for said in Set.of([coinage(word), yard_word(word)]) {
      var session = copy start
      reply = paragraphs(session.respond(said))
      thought = reply[0].lower_ascii()
      expect thought.starts_with("\"{said},\" says the shipwright. \"{literal_meaning(word)}")
      expect thought.ends_with("{sense(word).gloss}.\"")
      expect reply.filter(paragraph => deeds.has(paragraph)) == [deed]
    }
  }
}

test "in every yard, each word is brought, split and corrected in the yard's own words" {
  set_time_limit(120s)
  for yard in each_quarter_of_the_yards() {
    var session = Session.new(yard)
    for word, spelling in phrasebook.spellings_in(yard) {
      Spelling { coined, said } = spelling
      split = session.respond("split {coined}")
      expect split.contains("root {session.game.language.root(word.idea).dashed()}:")
      expect split.contains(": {word.pattern.name()}\n") and fits_the_screen(split)

      reply = session.respond(coined)
      expect unwrapped(reply).lower_ascii().contains("{sense(word).gloss}.\"")
      expect unwrapped(reply).contains("but we say {said}.") == (said != coined)
      expect fits_the_screen(reply)
    }

    expect fits_the_screen(session.respond("grid") + session.respond("words"))
  }
}

// --- Corrections

test "the regular form of an irregular word is understood, and corrected" {
  var session = Session.new()
  reply = enter(edit session, "mitavvul")
  expect reply.contains("we say tavu.") and reply.contains("She brings a lantern")
  expect not enter(edit session, "tavu").contains("we say")
}

test "at every job, a word is corrected just when the yard says it another way, every time" {
  start = played_up_to(each(Job.all))
  for word in lexicon.all_words() {
    var session = copy start
    for said in [coinage(word), yard_word(word), coinage(word)] {
      reply = enter(edit session, said)
      expect reply.contains("you said it as we do") == (said != coinage(word))
      if said == yard_word(word) {
        expect not reply.contains("but we say")
      } else {
        expect reply.contains("You built that by the rules, but we say {yard_word(word)}.")
      }
    }
  }
}

test "each correction tells its own word's history" {
  (said, history) = each(
    ("ruggeza", "we say smidja. The first smith came from over the sea"),
    ("mitavvul", "we say tavu. It was regular once"),
    ("nommil", "we say bruna. Our first cook was called that"),
    ("polim", "we say nau. That word is older than the patterns"),
    ("morik", "we say usta. It's a title."),
  )
  var session = Session.new()
  expect enter(edit session, said).contains(history)
}

// --- Letters that aren't a word

test "she says how much of a strange word she could follow" {
  var session = Session.new()
  expect enter(edit session, "mibattuz").contains("It's a tool for making something do b-t-z.")
  expect enter(edit session, "mikadar").contains("I hear k-d-r in that, so it's about cutting.")
  expect enter(edit session, "saw").contains("shrugs")
}

test "a strange root's pattern is understood, and nothing is brought" {
  (said, meaning) = each(
    ("bataz", "to do"),
    ("botiz", "one that does"),
    ("mibatuz", "a tool for doing"),
    ("buteza", "a place for doing"),
    ("battaz", "to make something do"),
    ("bottiz", "one that makes something do"),
    ("mibattuz", "a tool for making something do"),
    ("butteza", "a place for making something do"),
  )
  var session = Session.new()
  expect enter(edit session, said)
    == "\"That's well built,\" says the shipwright. \"It's {meaning} b-t-z. "
      + "But b-t-z isn't a root that we have in this yard, so I can't fetch it.\""
}

test "another yard's word is judged by this yard's roots and patterns" {
  var session = Session.new(each(2, 3, 4))
  was = copy session.game
  for _, spelling in phrasebook.spellings_in(1) {
    reply = enter(edit session, spelling.said)
    expect ["shrugs", "isn't in any pattern", "isn't a root"].any(phrase => reply.contains(phrase))
  }

  expect session.game == was
}
