import ./lexicon { plain }

test "any of a job's answers finishes it, in either form, and the last launches the ship" {
  choice = each(0..6)
  is_regular = each(false, true)
  var game = Game.new(lexicon.original)
  for job in Job.all {
    expect game.job() == job
    answers = job.script().answers
    word = answers[choice % answers.size].word
    turn = game.say(
      if is_regular {
        lexicon.original.regular_form(word)
      } else {
        lexicon.original.yard_form(word)
      }
    )
    expect turn?.finished == job
  }

  expect game.job() is none
}

test "a later job's answer is understood, but doesn't skip ahead" {
  var game = Game.new(lexicon.original)
  expect game.say("zolif")?.word == plain(:sew, :doer)
  expect game.job() == :keel
}

test "English isn't taken for a word, even where it's close to one" {
  var game = Game.new(lexicon.original)
  expect game.say(each("oven", "forge", "smithy", "smidjas", "na", "")) is none
  expect game == Game.new(lexicon.original)
}
