// These go through a whole session, since what matters is what reaches the player.
import ./jobs { Job }
import ./phrasebook { coinage, finishes, yard_word }
import ./playing { enter, played_up_to }
import ./screen { paragraphs }
import ./session { Session }

test "at every job, a word is corrected just when the yard says it another way, every time" {
  start = played_up_to(each(Job.all))
  for word in lexicon.all_words() {
    var session = copy start
    for said in [coinage(word), yard_word(word), coinage(word)] {
      reply = enter(edit session, said)
      expect reply.contains("you said it as we do") == (said != coinage(word))
      if said == yard_word(word) {
        expect not reply.contains("but we say")
      } else {
        expect reply.contains("You built that by the rules, but we say {yard_word(word)}.")
      }
    }
  }
}

test "at every job, she brings what was asked for in either form, and nothing else" {
  job = each(Job.all)
  start = played_up_to(job)
  words = lexicon.all_words()
  deeds = words.map(word => sense(word).scene)
    + Job.all.flat_map(any_job => any_job.script().answers.map(answer => answer.outcome))

  for word in words {
    deed = if finishes(job, word) {
      job.script().answers.first_where(answer => answer.word == word)?.outcome
        else panic("unlisted")
    } else {
      sense(word).scene
    }

    for said in Set.of([coinage(word), yard_word(word)]) {
      var session = copy start
      reply = paragraphs(session.respond(said))
      thought = reply[0].lower_ascii()
      expect thought.starts_with("\"{said},\" says the shipwright. \"{literal_meaning(word)}")
      expect thought.ends_with("{sense(word).gloss}.\"")
      expect reply.filter(paragraph => deeds.has(paragraph)) == [deed]
    }
  }
}

test "a strange root's pattern is understood, and nothing is brought" {
  (said, meaning) = each(
    ("bataz", "to do"),
    ("botiz", "one that does"),
    ("mibatuz", "a tool for doing"),
    ("buteza", "a place for doing"),
    ("battaz", "to make something do"),
    ("bottiz", "one that makes something do"),
    ("mibattuz", "a tool for making something do"),
    ("butteza", "a place for making something do"),
  )
  var session = Session.new()
  expect enter(edit session, said)
    == "\"That's well built,\" says the shipwright. \"It's {meaning} b-t-z. "
      + "But b-t-z isn't a root that we have in this yard, so I can't fetch it.\""
}

test "each correction tells its own word's history" {
  (said, history) = each(
    ("ruggeza", "we say smidja. The first smith came from over the sea"),
    ("mitavvul", "we say tavu. It was regular once"),
    ("nommil", "we say bruna. Our first cook was called that"),
    ("polim", "we say nau. That word is older than the patterns"),
    ("morik", "we say usta. It's a title."),
  )
  var session = Session.new()
  expect enter(edit session, said).contains(history)
}
