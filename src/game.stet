// The state of a game, and what saying a word does to it. There's no prose here.
import ./jobs { Job }
import ./lexicon { Irregular, Language, Word }
import ./senses { sense }

pub type Game {
  pub readonly language: Language,
  pub readonly start: Job,
  pub readonly jobs_done: Size = 0,
  pub readonly notebook: Set<Word> = Set(),  // every word that the player has overheard or said
  pub readonly adopted: List<Word> = [],  // the player's inventions that the yard took up, in order
}
  // The yard only adopts what's useful, and adopts it once.
  claim every word in @adopted {
    is_useful(word) and @adopted.count(other => other == word) == 1
  }

  // The notebook has all that was overheard up to the job in hand, and every adopted word.
  claim every job: Job, word: Word {
    if Int(job) <= @jobs_done and job.overheard_words().has(word) { @notebook.has(word) }
  }
  claim every word in @adopted { @notebook.has(word) }

  // No finished job, noted word or adopted word is ever lost.
  claim every method { nothing_is_lost(old self, self) }

  // Nothing that's said changes the language, so an irregular word keeps its form.
  claim every method { identical(@language, old @language) }

  // Nor does it change which stories were skipped.
  claim every method { @start == old @start }

pub spec fn nothing_is_lost(was: Game, now: Game) -> Bool {
  now.jobs_done >= was.jobs_done
    and now.notebook.has_all(was.notebook)
    and (every word in was.adopted { now.adopted.has(word) })
}

pub fn is_useful(word: Word) -> Bool { sense(word).standing == :useful }

// The jobs before `start` count as done. Their words have been overheard, but none has been said.
pub fn Game.new(take language: Language, start: Job = :keel) -> Game {
  claim identical(result.language, old language)
  claim result.start == start and result.jobs_done == Int(start) and result.adopted.is_empty()
  claim every word in result.notebook {
    Job.all[..Int(start) + 1].any(job => job.overheard_words().has(word))
  }

  Game { language, start, jobs_done: Int(start), notebook: Set.of(start.overheard_so_far()) }
}

// Returns the job in hand, or none once the ship is launched.
pub fn Game.job(self) -> Job? { Job.all.get(@jobs_done) }

// Whether the game started after this job, so that its story was never told.
pub fn Game.has_skipped(self, job: Job) -> Bool { Int(job) < Int(@start) }

pub data Turn {
  word: Word,
  is_new: Bool,  // the player had neither heard it nor said it
  is_newly_adopted: Bool,
  correction: Irregular?,
  finished: Job?,
}

// Returns none if the shipwright can't tell what the letters mean.
pub fn Game.say(edit self, letters: [u8]) -> Turn? {
  // Whatever has happened so far, a word is understood as what it was built to mean.
  claim every word: Word {
    if letters == @language.regular_form(word) or letters == @language.yard_form(word) {
      result is some(turn) and turn.word == word
    }
  }

  // No other letters are taken for a word, and letters that she can't follow change nothing.
  claim match result {
    some(turn) =>
      letters == @language.regular_form(turn.word) or letters == @language.yard_form(turn.word)
    none => identical(self, old self)
  }

  // She corrects a word just when it isn't the yard's form, and corrects it to that form.
  claim if result is some(turn) {
    match turn.correction {
      some(irregular) => @language.irregular_form(irregular).bytes == @language.yard_form(turn.word)
        and letters != @language.yard_form(turn.word)
      none => letters == @language.yard_form(turn.word)
    }
  }

  // A right answer finishes the job in hand, and nothing else moves the work on.
  claim if result is some(turn) and (old self).job() is some(job) and job.accepts(turn.word) {
    @jobs_done == old @jobs_done + 1
  } else {
    @jobs_done == old @jobs_done
  }

  // A useful invention is adopted as soon as it's said, and nothing else is.
  claim every word: Word {
    @adopted.has(word) == ((old @adopted).has(word) or (result?.word == word and is_useful(word)))
  }

  // The notebook gains the word, and what's overheard at a new job, and nothing else.
  claim every word: Word {
    @notebook.has(word)
      == ((old @notebook).has(word)
        or result?.word == word
        or (@job() is some(job) and job.overheard_words().has(word)))
  }

  // The reply is written from the turn, so the turn has to say what really happened.
  claim if result is some(turn) {
    turn.finished == (if @jobs_done > old @jobs_done { (old self).job() } else { none })
      and turn.is_new == not (old @notebook).has(turn.word)
      and @adopted == if turn.is_newly_adopted { old @adopted + [turn.word] } else { old @adopted }
  }

  prove every word: Word {
    if letters == @language.regular_form(word) or letters == @language.yard_form(word) {
      @language.recognize(letters).word() == word
    }
  } by {
    lexicon.every_coinage_is_recognized(@language, word)
    lexicon.the_yard_understands_itself(@language, word)
  }

  reading = @language.recognize(letters)
  word = try reading.word()
  correction = if reading is :regular(_) { word.irregular() } else { none }
  finished: Job? = if @job() is some(job) and job.accepts(word) { job } else { none }
  is_new = not @notebook.has(word)
  is_newly_adopted = is_useful(word) and not @adopted.has(word)

  @notebook.add(word)
  if is_newly_adopted { @adopted.push(word) }
  if finished is not none {
    @jobs_done += 1
    if Job.all.get(@jobs_done) is some(next) { @notebook.extend(next.overheard_words()) }
  }

  Turn { word, is_new, is_newly_adopted, correction, finished }
}

// Claims can't call `say`, since it edits the game. They use this in its place.
pub fn Game.after_saying(self, letters: [u8]) -> Game {
  var game = copy self
  _ = game.say(letters)
  game
}

// There's no dead end: the job in hand always has an answer, and coining it moves the work on.
pub proof fn the_work_can_always_go_on(game: Game, job: Job) {
  require game.job() == job

  claim job.script().answers.first() is some(answer)
    and game.after_saying(game.language.regular_form(answer.word)).jobs_done == game.jobs_done + 1
}
