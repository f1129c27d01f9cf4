// These go through a whole session, since what matters is what reaches the player.
import ./phrasebook { walkthrough }
import ./playing { enter, finish_job, played_up_to }
import ./screen { entries, paragraphs, unwrapped }
import ./session { Session }

// --- The opening and the jobs

test "any yard but the first is named after the title" {
  expect paragraphs(Session.new(1).opening())[1].starts_with("You have come to the yard")
  yard = each(2, 7, 999)
  expect paragraphs(Session.new(yard).opening())[..2]
    == ["THREE LETTERS BUILD A SHIP", "This is yard {yard}, which has a language of its own."]
}

test "a job shows all that's overheard, when it begins and when it's asked for again" {
  var session = Session.new()
  var reply = session.opening()
  for job in Job.all {
    script = job.script()
    expected = script.overheard.map(heard => {
      remark = if heard.word.irregular() is none { "" } else { " (The word is irregular.)" }
      "{lexicon.original.spell(heard.word)} {sense(heard.word).gloss}. {heard.occasion}{remark}"
    })

    for shown in [reply, session.respond("job")] {
      expect entries(shown) == expected
      expect unwrapped(shown).contains(script.setting)
      expect unwrapped(shown).contains(script.request)
    }

    reply = finish_job(edit session)
  }
}

// --- A later start

test "a game that starts at the ribs has a keel, and no word of the player's" {
  var session = Session.new(start: :ribs)
  opening = unwrapped(session.opening())
  expect opening.contains("--- 4 of 13: Ribs ---")
  expect not ["oak trunk", "timber", "lunch"].any(story => opening.lower_ascii().contains(story))
  expect enter(edit session, "ship") == `========================= /\ /\ /\`
  expect enter(edit session, "words")
    .ends_with("You have given the yard 0 of the 31 words that it was missing.")

  reply = enter(edit session, "gallav")
  expect reply.contains("5 of 13: Planks") and not reply.contains("Later,")
  expect enter(edit session, "quit").ends_with("start the game with --yard 1 --job 5.")
}

test "a later start shows only its own job, and the ship as the earlier jobs left it" {
  start = each(Job.all)
  var started = Session.new(start: start), played = played_up_to(start)
  opening = unwrapped(started.opening())
  for job in Job.all {
    expect opening.contains(job.script().setting) == (job == start)
  }

  expect opening.contains(enter(edit played, "job"))
  expect started.respond("ship") == played.respond("ship")
}

test "the opening says where the overheard words are, just if the game starts later" {
  start = each(Job.all)
  opening = unwrapped(Session.new(start: start).opening())
  expect opening.contains("at the jobs so far, type words. --- ") == (start != :keel)
}

const reminder = "(The nails came from a forge: a place for making something burn.)"

test "the rudder says where the nails came from, if the game started after them" {
  start = each(Job.all)
  var session = Session.new(start: start)
  var reply = unwrapped(session.opening())
  for job in Job.all[Int(start)..] {
    is_due = job == :rudder and Int(start) > Int(Job.nails)
    for shown in [reply, enter(edit session, "job")] {
      expect shown.contains(reminder) == is_due
      if is_due {
        expect not shown.contains("smidja") and not shown.contains("ruggeza")
      }
    }

    reply = enter(edit session, walkthrough[Int(job)])
  }
}

test "the rudder explains the nails even to a player who has asked for a forge" {
  var session = Session.new(start: :rest)
  expect enter(edit session, "ruggeza").contains("we say smidja")
  reply = enter(edit session, "misanuz")
  expect reply.contains("11 of 13: Rudder") and reply.contains(reminder)
}

// --- The crew use the adopted words

test "a useful invention is adopted once, and comes back in the crew's mouths" {
  var session = Session.new()
  expect enter(edit session, "mitarub").contains("She chalks mitarub on the yard wall.")
  expect not enter(edit session, "mitarub").contains("chalks")
  expect enter(edit session, "words").contains("mitarub a wheelbarrow (your word, adopted)")
  expect enter(edit session, "words").contains("You have given the yard 1 of the 31 words")
  expect enter(edit session, "mikadur").contains("whose turn it is with the mitarub")
  expect not enter(edit session, "torib").contains("mitarub")
}

test "a word that was adopted earlier comes back, even after the job that it finishes" {
  var session = Session.new()
  for word in ["mitarub", "migaluv", "numela", "mikadur", "torib"] { _ = enter(edit session, word) }
  expect enter(edit session, "numela").contains("Later, a stranger asks the way to the numela")
}

test "a word that has only just been adopted waits for the next job" {
  var session = played_up_to(:lunch)
  expect not enter(edit session, "numela").contains("Later,")
  expect enter(edit session, "gallav").contains("Later, a stranger asks the way to the numela")
}

test "she doesn't say that the yard has no word for a mess hall after adopting one" {
  var session = played_up_to(:timber)
  expect enter(edit session, "numela").contains("She chalks numela on the yard wall.")
  reply = enter(edit session, "torib")
  expect reply.contains("asks the way to the numela") and reply.contains("3 of 13: Lunch")
  expect not reply.contains("never had")
}

// --- Quitting

test "in every yard, quit names the yard and the job in hand, from the second job on" {
  set_time_limit(120s)
  farewell = "\n  The shipwright waves you off with a mallet. \"Come back with more words.\"\n\n"
  for yard in 1..=999 {
    var session = Session.new(yard)
    for index in 0..Job.all.size {
      way_back =
        "  To go on from this job, start the game with --yard {yard} --job {index + 1}.\n\n"
      var leaver = copy session
      expect leaver.respond("quit") == if index == 0 { farewell } else { farewell + way_back }
      _ = finish_job(edit session)
    }
  }
}

// --- The ending

test "the ending lists the adopted words" {
  var session = Session.new(), reply = ""
  for word in walkthrough { reply = enter(edit session, word) }
  expect reply.contains(
    "numela a mess hall husseka a drying shed mivarrun a crane misanuz a hammock yoddil a shanty"
  )
  expect reply.contains("You have given the yard 5 of the 31 words")
}

test "with nothing adopted, the ending has no list" {
  var session = Session.new(start: :launch)
  expect session.respond("pallam").ends_with(
    "\n\n  The ship sails on the evening tide.\n\n"
      + "  You have given the yard 0 of the 31 words that it was missing.\n\n"
      + "  Every yard on this coast has a language of its own. For the next one, start\n"
      + "  the game with --yard 2.\n\n"
  )
  expect session.is_over
}

test "the launch ends by naming the next yard" {
  (yard, next) = each((1, 2), (7, 8), (998, 999), (999, 1))
  var session = Session.new(yard), reply = ""
  for _ in Job.all { reply = finish_job(edit session) }
  expect paragraphs(reply).last()
    == "Every yard on this coast has a language of its own. "
      + "For the next one, start the game with --yard {next}."
}
