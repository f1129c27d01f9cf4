// Help with the job in hand: a nudge after a near miss, and hints on request.
import ./clues
import ./game { Game }
import ./grammar { Mark }
import ./jobs { Job }
import ./lexicon { Language, Word }
import ./senses { glossed }

// Returns what was right about a word that didn't finish the job, if anything was.
pub fn nudge(job: Job, said: Word) -> Str? {
  answers = job.script().answers.map(answer => answer.word)
  same_root = answers.filter(answer => answer.idea == said.idea)
  if same_root.any(answer => answer.pattern.shape == said.pattern.shape) {
    if said.pattern.is_causing {
      "Very near! But your word is about making it happen, and that isn't wanted here."
    } else {
      "Very near! But your word doesn't say that it's made to happen."
    }
  } else if not same_root.is_empty() {
    "That's the right root for the job, in another pattern."
  } else if answers.any(answer => answer.pattern == said.pattern) {
    "That's the right pattern for the job, with another root."
  } else {
    none
  }
}

pub type Level = root | pattern | answer

pub table Level.next(self) -> Level {
  :root               => :pattern
  :pattern or :answer => :answer
}

pub fn hint(game: Game, job: Job, level: Level) -> Text {
  proved require game.job() == job

  wanted = job.script().answers[0].word
  proof clues.every_answer_has_its_clues(job, wanted)
  match level {
    :root => "{root_hint(game.language, job, wanted)} Ask again for more."
    :pattern => "{pattern_hint(game.language, job, wanted)} Ask again for the answer."
    :answer => answer_hint(game, wanted)
  }
}

// Whatever has been said, the first two hints read as they do straight after starting at the job.
pub proof fn early_hints_ignore_what_was_said(game: Game, job: Job, level: Level) {
  require game.job() == job, level != :answer

  claim hint(game, job, level) == hint(Game.new(game.language, job), job, level)
}

// This and the next are inline so that the proof in `hint`, that the clues are there, reaches them.
inline fn root_hint(language: Language, job: Job, wanted: Word) -> Text {
  relative = clues.earliest(job, word => word.idea == wanted.idea)
  "The three consonants that you need are in {glossed(language, relative)}."
}

inline fn pattern_hint(language: Language, job: Job, wanted: Word) -> Text {
  model = clues.earliest(job, word => word == lexicon.plain(word.idea, wanted.pattern.shape))
  root = language.root(model.idea)
  shape = "Weave them as in {glossed(language, model)}, whose root is {root.dashed()}"
  if not wanted.pattern.is_causing { return "{shape}." }

  marked = clues.earliest(job, word => word.pattern.is_causing)
  way = how_to_add(language.grammar.mark)
  "{shape}. To make it happen, {way}, as in {glossed(language, marked)}."
}

fn how_to_add(mark: Mark) -> Text {
  match mark {
    :doubling => "double the middle consonant"
    :in_front(syllable) => "put \"{syllable}\" in front of the whole word"
    :at_end(syllable) => "put \"{syllable}\" at the end of the whole word"
  }
}

// An irregular word is left for the shipwright to reveal, unless she already has.
fn answer_hint(game: Game, wanted: Word) -> Text {
  language = game.language
  template = language.grammar.template(wanted.pattern).utf8_lossy()
  regular = "Put {language.root(wanted.idea).dashed()} into {template}, and you get "
    + language.spell_regular(wanted)
  if wanted.irregular() is not none and game.notebook.has(wanted) {
    "{regular}. But you've been told that the yard says {language.spell(wanted)}."
  } else {
    "{regular}."
  }
}
