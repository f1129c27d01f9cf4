// What's told between the player's words: the opening, each job, the farewell and the ending.
import ./game { Game, is_useful }
import ./jobs { Job }
import ./lexicon { Language, Word }
import ./page { Page, capitalized }
import ./senses { glossed, literal_meaning, sense }
import ./yards { Yard }

pub fn opening(edit page: Page, game: Game, yard: Yard) {
  page.paragraph("THREE LETTERS BUILD A SHIP")
  if yard != 1 {
    page.paragraph("This is yard {yard}, which has a language of its own.")
  }

  page.paragraph(
    "You have come to the yard to learn its language, and the shipwright has decided that you "
      + "may as well be useful. She'll explain things in your tongue, but she'll only fetch "
      + "what you ask for in hers."
  )
  page.paragraph(
    "\"Three consonants make a root,\" she says, \"and the rest is pattern. If you haven't heard "
      + "the word you want, build it. I'll bring you whatever it ought to mean.\""
  )
  if game.has_skipped(:keel) {
    page.paragraph("To see all that you've overheard at the jobs so far, type words.")
  }
}

pub fn job(edit page: Page, game: Game, job: Job) {
  script = job.script()
  page.heading("{job.number()} of {Job.all.size}: {capitalized(job.name)}")
  page.paragraph("{script.setting} You overhear:")
  page.gap()
  for overheard in script.overheard {
    word = overheard.word
    remark = if word.irregular() is none { "" } else { " (The word is irregular.)" }
    page.entry(game.language.spell(word), "{sense(word).gloss}. {overheard.occasion}{remark}")
  }

  page.paragraph("\"{script.request}\"")
  if script.reminder is some(reminder) and game.has_skipped(reminder.if_skipped) {
    word = reminder.word
    page.paragraph("({reminder.lead_in} {sense(word).gloss}: {literal_meaning(word)}.)")
  }
}

// Shows the crew using a word that the player invented.
pub fn echo(edit page: Page, language: Language, word: Word) {
  named = glossed(language, word)
  event = match (word.pattern.shape, word.pattern.is_causing) {
    (:action, _) => "you hear the foreman shout {named}, and everyone knows what to do"
    (:doer, false) => "a man comes to the gate, asking for work as a {named}"
    (:doer, true) => "a child tells you that she's going to be a {named} when she grows up"
    (:tool, false) => "you pass two riggers arguing over whose turn it is with the {named}"
    (:tool, true) => "the yard next door sends a boy to ask if they can borrow your {named}"
    (:place, false) => "a stranger asks the way to the {named}, and three people point"
    (:place, true) => "you hear an old hand say that there has always been a {named} here"
  }

  page.paragraph("Later, {event}.")
}

// Says how many of the useful inventions the player has found.
pub fn tally(edit page: Page, game: Game) {
  missing = lexicon.all_words().count(is_useful)
  page.paragraph(
    "You have given the yard {game.adopted.size} of the {missing} words that it was missing."
  )
}

pub fn farewell(edit page: Page, game: Game, yard: Yard) {
  page.paragraph("The shipwright waves you off with a mallet. \"Come back with more words.\"")
  if game.job() is some(job) and job != :keel {
    page.paragraph(
      "To go on from this job, start the game with --yard {yard} --job {job.number()}."
    )
  }
}

pub fn ending(edit page: Page, game: Game, yard: Yard) {
  page.paragraph(
    "The shipwright blows her nose. \"People think that they're made of wood,\" she says."
  )
  if game.adopted.is_empty() {
    page.paragraph("The ship sails on the evening tide.")
  } else {
    page.paragraph("The ship sails on the evening tide, but your words stay on the yard wall:")
    page.gap()
    for word in game.adopted { page.entry(game.language.spell(word), sense(word).gloss) }
  }

  tally(edit page, game)
  page.paragraph(
    "Every yard on this coast has a language of its own. For the next one, start the game with "
      + "--yard {yards.next(yard)}."
  )
}
