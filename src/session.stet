// One sitting of the game: takes each line that's typed, and returns the text to print.
import ./commands
import ./game { Game, Turn, nothing_is_lost }
import ./hints
import ./jobs { Job }
import ./lexicon { Word }
import ./notebook
import ./page { Page }
import ./picture
import ./shipwright
import ./story
import ./yards { Yard }

pub type Session {
  yard: Yard,
  pub readonly game: Game,
  echoed: Size = 0,  // how many of the adopted words the crew have been heard using
  next_hint: hints.Level = :root,
  pub readonly is_over: Bool = false,
}
  // Game's own claim wouldn't notice the whole game being replaced.
  claim every method { nothing_is_lost(old @game, @game) }
  claim every method { identical(@game.language, old @game.language) }
  claim every method { @game.start == old @game.start }

  // The yard that `quit` names is always the one whose language is being spoken.
  claim identical(@game.language, yards.language_of(@yard))

pub fn Session.new(yard: Yard = 1, start: Job = :keel) -> Session {
  claim result.yard == yard and identical(result.game.language, yards.language_of(yard))
  claim result.game.job() == start and result.game.adopted.is_empty() and not result.is_over
  claim identical(result.game, Game.new(yards.language_of(yard), start))

  Session { yard, game: Game.new(yards.language_of(yard), start) }
}

// However a sitting has gone, its yard and its job's number lead back to that job and language.
pub proof fn the_options_lead_back(left: Session, job: Job) {
  require left.game.job() == job

  spec resumed = Session.new(left.yard, Job.numbered(job.number()))
  claim resumed.game.job() == job and identical(resumed.game.language, left.game.language)
}

pub fn Session.opening(self) -> Text {
  var page = Page.new()
  story.opening(edit page, @game, @yard)
  @show_job(edit page)
  page.paragraph("Type a word to say it, or type help.")
  page.finish()
}

pub fn Session.respond(edit self, line: [u8]) -> Text {
  // A word is said to the game just once, and no other line, not even `split`, touches the game.
  claim match commands.parse(line) {
    :say(letters) => identical(@game, (old @game).after_saying(letters))
    else => identical(@game, old @game)
  }

  // Only quitting or launching the ship ends the sitting.
  claim if not old @is_over and (old @game).job() is not none {
    @is_over == (commands.parse(line) == :quit or @game.job() is none)
  }

  var page = Page.new()
  match commands.parse(line) {
    :say(letters) => @say(edit page, letters)
    :split(letters) => notebook.show_split(edit page, @game.language, letters)
    :words => {
      notebook.show_words(edit page, @game)
      story.tally(edit page, @game)
    }
    :grid => notebook.show_grid(edit page, @game)
    :job => @show_job(edit page)
    :ship => @show_ship(edit page)
    :hint => @show_hint(edit page)
    :help => show_help(edit page)
    :quit => {
      @is_over = true
      story.farewell(edit page, @game, @yard)
    }
    :nothing => page.paragraph("The shipwright waits. Type a word to say it, or type help.")
    :too_many_words =>
      page.paragraph("\"One word at a time,\" says the shipwright. (Or type help.)")
  }

  page.finish()
}

fn Session.say(edit self, edit page: Page, letters: [u8]) {
  turn = @game.say(letters) else return shipwright.puzzle_over(edit page, @game.language, letters)
  shipwright.react(edit page, @game.language, letters, turn)
  finished = turn.finished else {
    if @game.job() is some(job) and hints.nudge(job, turn.word) is some(nudge) {
      page.paragraph("({nudge})")
    }

    return
  }

  @next_hint = :root
  if picture.is_changed_by(finished) { @show_ship(edit page) }
  if @game.job() is none {
    story.ending(edit page, @game, @yard)
    @is_over = true
  } else {
    @echo_adopted_word(edit page, turn)
    @show_job(edit page)
  }
}

// One word comes back between jobs. One that has only just been adopted needs time to get around.
fn Session.echo_adopted_word(edit self, edit page: Page, turn: Turn) {
  just_adopted: Word? = if turn.is_newly_adopted { turn.word } else { none }
  if @game.adopted.get(@echoed) is some(word) and word != just_adopted {
    story.echo(edit page, @game.language, word)
    @echoed += 1
  }
}

fn Session.show_job(self, edit page: Page) {
  if @game.job() is some(job) { story.job(edit page, @game, job) }
}

fn Session.show_ship(self, edit page: Page) {
  rows = picture.draw(@game.jobs_done)
  if rows.is_empty() { return page.paragraph("So far, the ship is a tree.") }
  page.gap()
  for row in rows { page.line("          {row}") }
}

fn Session.show_hint(edit self, edit page: Page) {
  job = @game.job() else return
  page.paragraph(hints.hint(@game, job, @next_hint))
  @next_hint = @next_hint.next()
}

fn show_help(edit page: Page) {
  page.paragraph(
    "Compare the words that you overhear. Related words share three consonants, and words of "
      + "the same kind share what's woven around them. Type any word to say it. A wrong one "
      + "costs nothing, and may be a word that the yard has been missing."
  )
  page.gap()
  page.entry("words", "list the words that you know, by root")
  page.entry("grid", "lay them out by root and pattern, with the gaps")
  page.entry("split WORD", "take a word apart")
  page.entry("job", "hear the job in hand again")
  page.entry("ship", "see how the ship is coming along")
  page.entry("hint", "get a clue, then a bigger one, then the answer")
  page.entry("quit", "leave the yard")
}
