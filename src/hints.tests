import ./lexicon { causing, plain }
import ./phrasebook { coinage, finishes, root_of, walkthrough, yard_word }
import ./playing { enter, first_answer, played_up_to }
import ./screen { fits_the_screen }
import ./session { Session }
import ./yards { Yard }

// --- Nudges

test "a near miss is told what it got right" {
  expect nudge(:planks, plain(:dry, :place)) is some(text) and text.contains("made to happen")
  expect nudge(:keel, causing(:cut, :tool)) is some(text) and text.contains("isn't wanted")
  expect nudge(:keel, plain(:cut, :doer)) is some(text) and text.contains("right root")
  expect nudge(:keel, plain(:sew, :tool)) is some(text) and text.contains("right pattern")
  expect nudge(:keel, plain(:sew, :doer)) is none
}

test "a nudge is true of every wrong word at every job" {
  job = each(Job.all)
  answers = lexicon.all_words().filter(word => finishes(job, word))
  for said in lexicon.all_words().filter(word => not finishes(job, word)) {
    text = nudge(job, said) else ""
    is_right_root = answers.any(answer => answer.idea == said.idea)
    expect text.contains("doesn't say that it's made")
      == answers.has(causing(said.idea, said.pattern.shape))
    expect text.contains("isn't wanted") == answers.has(plain(said.idea, said.pattern.shape))
    expect (text.contains("right root") or text.contains("Very near")) == is_right_root
    expect text.contains("right pattern")
      == (not is_right_root and answers.any(answer => answer.pattern == said.pattern))
  }
}

// --- Which hint comes next

test "hints start again with each job" {
  var session = Session.new()
  expect enter(edit session, "hint").contains("in kadar")
  expect enter(edit session, "kodir").contains("right root")
  expect enter(edit session, "hint").contains("as in midabuk")
  expect enter(edit session, "hint").contains("you get mikadur")
  expect enter(edit session, "hint").contains("you get mikadur")
  _ = enter(edit session, "mikadur")
  expect enter(edit session, "hint").contains("in tarab")
}

test "looking things up doesn't start the hints again" {
  var session = Session.new()
  _ = enter(edit session, "hint")
  _ = enter(edit session, each("job", "words", "grid", "ship", "help", "split kadar", "oven", ""))
  expect enter(edit session, "hint").contains("as in midabuk")
}

// --- What each hint says

test "hints go from the root to the pattern to the answer" {
  game = played_up_to(:planks).game
  expect hint(game, :planks, :root).contains("in hosik (the washing).")
  expect hint(game, :planks, :pattern).contains("as in dubeka (an anvil), whose root is d-b-k.")
  expect hint(game, :planks, :pattern).contains("middle consonant, as in nammal (to feed).")
  expect hint(game, :planks, :answer) == "Put h-s-k into 1u22e3a, and you get husseka."
}

// Returns the words that a hint holds up as examples, in order.
fn examples_in(hint: Str) -> List<Word> {
  hint.words().filter_map(token => lexicon.all_words().first_where(word => coinage(word) == token))
}

test "a hint's examples were overheard, and show what it says they do" {
  job = each(Job.all)
  game = played_up_to(job).game
  wanted = first_answer(job)
  roots = examples_in(hint(game, job, :root))
  expect roots is [relative] and relative.idea == wanted.idea

  text = hint(game, job, :pattern)
  patterns = examples_in(text)
  expect patterns.size == if wanted.pattern.is_causing { 2 } else { 1 }
  expect patterns[0] == plain(patterns[0].idea, wanted.pattern.shape)
  expect text.replace("-", "").contains("whose root is {root_of(patterns[0].idea)}.")
  expect patterns[1..].all(doubled => doubled.pattern.is_causing)
  for example in roots + patterns {
    expect Job.all[..Int(job) + 1].any(heard_at => heard_at.overheard_words().has(example))
    expect game.notebook.has(example)
  }
}

test "a hint only gives an irregular word that the player has met" {
  expect not hint(played_up_to(:nails).game, :nails, :answer).contains("smidja")
  expect hint(played_up_to(:rudder).game, :rudder, :answer).contains("smidja")
}

test "a hint gives an irregular word that the player met by coining it early" {
  expect hint(played_up_to(:night).game, :night, :answer).ends_with("you get mitavvul.")

  game = played_up_to(:night, tried_first: ["mitavvul"]).game
  expect hint(game, :night, :answer).ends_with("the yard says tavu.")
}

// --- The first two hints keep the answer back

fn expect_fair_hints(yard: Yard, start: Job) {
  spellings = phrasebook.spellings_in(yard)
  var session = Session.new(yard, start)
  for job in Job.all[Int(start)..] {
    expect session.game.job() == job
    hints = [session.respond("hint"), session.respond("hint"), session.respond("hint")]
    expect hints.all(hint => fits_the_screen(hint))

    // An answer mustn't show even inside a longer word, whether that's the yard's or English.
    early = hints[..2].join("").lower_ascii()
    for answer in job.script().answers {
      spelling = spellings.get(answer.word) else panic("every word has a spelling")
      expect not early.contains(spelling.coined) and not early.contains(spelling.said)
    }

    _ = session.respond(hints[2].words().last() else panic("no hint"))
  }

  expect session.is_over
}

test "in every yard, the first two hints keep the answer back, and the last one finishes the job" {
  set_time_limit(120s)
  for yard in 1..=999 { expect_fair_hints(yard, :keel) }
}

test "the hints are as fair after a later start" {
  expect_fair_hints(each(1, 2, 3, 4), each(Job.all))
}

// --- The first two hints ignore what was said

test "an answer that was tried early doesn't replace the overheard examples" {
  game = played_up_to(:mast, tried_first: ["vorrin"]).game
  expect hint(game, :mast, :root).contains("in mivarun (a ladder).")
  expect hint(game, :mast, :pattern).contains("as in nammal (to feed).")
}

fn first_two_hints(edit session: Session) -> Text {
  "{enter(edit session, "hint")} {enter(edit session, "hint")}"
}

test "whichever word was said early, the first two hints are unchanged, and hold no answer" {
  early = each(lexicon.all_words())
  var session = Session.new()
  _ = session.respond(coinage(early))
  for job in Job.all[session.game.jobs_done..] {
    expect session.game.job() == job
    var fresh = Session.new(start: job)
    hints = first_two_hints(edit session)
    expect hints == first_two_hints(edit fresh)

    text = hints.lower_ascii()
    for answer in lexicon.all_words().filter(word => finishes(job, word)) {
      expect not text.contains(coinage(answer)) and not text.contains(yard_word(answer))
    }

    _ = session.respond(walkthrough[Int(job)])
  }
}

test "in any yard, the first two hints are a fresh start's, whatever has been said" (
  yard: Yard,
  start: Job,
  said: List<Word>,
) {
  var session = Session.new(yard, start)
  language = copy session.game.language
  for word in said + Job.all.map(first_answer) {
    job = session.game.job() else break
    var onlooker = copy session, fresh = Session.new(yard, job)
    expect first_two_hints(edit onlooker) == first_two_hints(edit fresh)
    _ = session.respond(language.regular_form(word))
  }
}
