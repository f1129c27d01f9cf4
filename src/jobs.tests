import unicode
import ./senses { sense }

// Returns the words that have been overheard by the time that this job is asked for.
fn overheard_by(job: Job) -> List<Word> {
  Job.all[..Int(job) + 1].flat_map(earlier => earlier.script().overheard.map(each => each.word))
}

test "every answer can be worked out from regular words that were overheard" {
  job = each(Job.all)
  clues = overheard_by(job).filter(word => word.irregular() is none)
  expect job.script().answers.size > 0
  for answer in job.script().answers {
    wanted = answer.word
    expect clues.any(clue => clue.idea == wanted.idea)

    // A pattern can only be picked out of a word whose root has been heard in another pattern.
    models = clues.filter(clue => clues.any(other => other.idea == clue.idea and other != clue))
    expect models.any(model => model.pattern.shape == wanted.pattern.shape)
    expect models.any(model => model.pattern.is_causing == wanted.pattern.is_causing)
  }
}

test "no answer is given away by being overheard" {
  job = each(Job.all)
  expect overheard_by(job).all(word => not job.accepts(word))
}

test "the crew only use words that the yard already has" {
  expect overheard_by(:launch).all(word => sense(word).standing == :everyday)
}

test "a word that gets a job done is never dismissed as a curiosity" {
  expect each(Job.all).script().answers.all(answer => sense(answer.word).standing != :curious)
}

// Such a word could give an answer away, or show an irregular word in another form.
test "the jobs and the scenes never spell a word of the language" {
  var prose = lexicon.all_words().map(word => "{sense(word).gloss} {sense(word).scene}")
  for script in Job.all.map(job => job.script()) {
    prose.push("{script.setting} {script.request}")
    for heard in script.overheard { prose.push(heard.occasion) }
    if script.reminder is some(reminder) { prose.push(reminder.lead_in) }
    for answer in script.answers { prose.push(answer.outcome) }
  }

  text = prose.join(" ").lower_ascii()
  tokens = unicode.split_where(text, c => not unicode.is_letter(c))
  expect tokens.filter(token => lexicon.original.recognize(token).word() is not none) == []
}
