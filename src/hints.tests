import ./lexicon { causing, plain }
import ./phrasebook { coinage, finishes, root_of }
import ./playing { first_answer, played_up_to }

test "a near miss is told what it got right" {
  expect nudge(:planks, plain(:dry, :place)) is some(text) and text.contains("made to happen")
  expect nudge(:keel, causing(:cut, :tool)) is some(text) and text.contains("isn't wanted")
  expect nudge(:keel, plain(:cut, :doer)) is some(text) and text.contains("right root")
  expect nudge(:keel, plain(:sew, :tool)) is some(text) and text.contains("right pattern")
  expect nudge(:keel, plain(:sew, :doer)) is none
}

test "hints go from the root to the pattern to the answer" {
  game = played_up_to(:planks).game
  expect hint(game, :planks, :root).contains("in hosik (the washing).")
  expect hint(game, :planks, :pattern).contains("as in dubeka (an anvil), whose root is d-b-k.")
  expect hint(game, :planks, :pattern).contains("middle consonant, as in nammal (to feed).")
  expect hint(game, :planks, :answer) == "Put h-s-k into 1u22e3a, and you get husseka."
}

test "only the last hint names the answer, and its last word finishes the job" {
  job = each(Job.all)
  var game = played_up_to(job).game
  answer = hint(game, job, :answer).trim_suffix(".").words().last() else panic("no hint")
  expect not hint(game, job, :root).contains(answer)
  expect not hint(game, job, :pattern).contains(answer)
  expect game.say(answer)?.finished == job
}

test "a hint only gives an irregular word that the player has met" {
  expect not hint(played_up_to(:nails).game, :nails, :answer).contains("smidja")
  expect hint(played_up_to(:rudder).game, :rudder, :answer).contains("smidja")
}

test "a hint gives an irregular word that the player met by coining it early" {
  expect hint(played_up_to(:night).game, :night, :answer).ends_with("you get mitavvul.")

  game = played_up_to(:night, tried_first: ["mitavvul"]).game
  expect hint(game, :night, :answer).ends_with("the yard says tavu.")
}

test "a clue isn't another answer to the job, even one that the player coined early" {
  game = played_up_to(:mast, tried_first: ["vorrin"]).game
  expect hint(game, :mast, :root).contains("in mivarun (a ladder).")
  expect hint(game, :mast, :pattern).contains("as in nammal (to feed).")
}

// Returns the words that a hint holds up as examples, in order.
fn examples_in(hint: Str) -> List<Word> {
  hint.words().filter_map(token => lexicon.all_words().first_where(word => coinage(word) == token))
}

test "a hint's examples are words that the player has met, and show what it says they do" {
  job = each(Job.all)
  game = played_up_to(job).game
  wanted = first_answer(job)
  roots = examples_in(hint(game, job, :root))
  expect roots is [relative] and relative.idea == wanted.idea

  text = hint(game, job, :pattern)
  patterns = examples_in(text)
  expect patterns.size == if wanted.pattern.is_causing { 2 } else { 1 }
  expect patterns[0] == plain(patterns[0].idea, wanted.pattern.shape)
  expect text.replace("-", "").contains("whose root is {root_of(patterns[0].idea)}.")
  expect patterns[1..].all(doubled => doubled.pattern.is_causing)
  expect (roots + patterns).all(word => game.notebook.has(word))
}

test "a nudge is true of every wrong word at every job" {
  job = each(Job.all)
  answers = lexicon.all_words().filter(word => finishes(job, word))
  for said in lexicon.all_words().filter(word => not finishes(job, word)) {
    text = nudge(job, said) else ""
    is_right_root = answers.any(answer => answer.idea == said.idea)
    expect text.contains("doesn't say that it's made")
      == answers.has(causing(said.idea, said.pattern.shape))
    expect text.contains("isn't wanted") == answers.has(plain(said.idea, said.pattern.shape))
    expect (text.contains("right root") or text.contains("Very near")) == is_right_root
    expect text.contains("right pattern")
      == (not is_right_root and answers.any(answer => answer.pattern == said.pattern))
  }
}
