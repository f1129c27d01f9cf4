// Plays generated games against a plain model of NOTES.md. It only sees what the player sees, and
// takes its spellings and answers from the phrasebook.
import ./jobs { Job }
import ./lexicon { Irregular, Word, all_words }
import ./phrasebook { Spelling, answers_to, finishes }
import ./screen { entries, fits_the_screen, paragraphs, unwrapped }
import ./senses { sense }
import ./session { Session }
import ./yards { Yard }

data Model {
  spellings: Map<Word, Spelling>,
  skipped: List<Job> = [],  // the jobs whose stories the player never saw
  jobs_done: Size = 0,
  noted: List<Word> = [],
  adopted: List<Word> = [],
  unechoed: List<Word> = [],
}

fn Model.job(self) -> Job? { Job.all.get(@jobs_done) }

fn Model.overhear(edit self) {
  job = @job() else return
  for heard in job.script().overheard { @noted.push_unique(heard.word) }
}

// What a reply should announce, besides the word's meaning.
data News { is_adopted: Bool = false, is_curiosity: Bool = false, echo: Word? = none }

fn Model.say(edit self, word: Word) -> News {
  var news = News {
    is_adopted: sense(word).standing == :useful and not @adopted.has(word),
    is_curiosity: sense(word).standing == :curious and not @noted.has(word),
  }

  @noted.push_unique(word)
  if @job() is some(job) and finishes(job, word) {
    @jobs_done += 1
    @overhear()
    if job != :launch and not @unechoed.is_empty() { news.echo = @unechoed.remove(0) }
  }

  if news.is_adopted {
    @adopted.push(word)
    @unechoed.push(word)
  }

  news
}

fn Model.coinage(self, word: Word) -> Text { @spellings.get(word)?.coined else panic("unlisted") }
fn Model.yard_word(self, word: Word) -> Text { @spellings.get(word)?.said else panic("unlisted") }
fn Model.is_irregular(self, word: Word) -> Bool { @yard_word(word) != @coinage(word) }

fn Model.expect_news(self, reply: Str, news: News) {
  text = unwrapped(reply)
  if news.is_adopted and @adopted.last() is some(word) {
    expect text.contains("She chalks {@yard_word(word)} on the yard wall.")
  } else {
    expect not text.contains("She chalks")
  }

  // Any word may have been adopted by now, so only its adoption can say that the yard lacked it.
  lacks = ["never had", "a word for", "no word for", "a name for", "no name for"]
  expect lacks.any(phrase => text.lower_ascii().contains(phrase)) == news.is_adopted
  expect text.contains("Nobody has ever called it that") == news.is_curiosity
  echoes = paragraphs(reply).filter(paragraph => paragraph.starts_with("Later,"))
  if news.echo is some(word) {
    expect echoes is [echo] and echo.contains("{@yard_word(word)} ({sense(word).gloss})")
  } else {
    expect echoes.is_empty()
  }
}

// The rudder asks where the nails came from. A player who skipped them is told, and nobody else is.
fn Model.expect_reminder(self, screen: Str) {
  is_due = screen.contains("11 of 13: Rudder") and @skipped.has(:nails)
  expect paragraphs(screen).has("(The nails came from a forge: a place for making something burn.)")
    == is_due
}

// Looks at a copy of the session, so that looking can't affect the game that's being played.
fn reply_to(session: Session, line: Str) -> Text {
  var onlooker = copy session
  onlooker.respond(line)
}

fn Model.expect_state(self, session: Session) {
  expect session.is_over == (@job() is none)
  if not session.is_over {
    job = reply_to(session, "job")
    expect job.contains("- {@jobs_done + 1} of 13: ")
    @expect_reminder(job)
  }

  noted = all_words().filter(word => @noted.has(word))
  listing = reply_to(session, "words")
  expect entries(listing) == noted.map(word => {
    if @is_irregular(word) { return "{@yard_word(word)} {sense(word).gloss} (irregular)" }
    remark = if @adopted.has(word) { " (your word, adopted)" } else { "" }
    "{@yard_word(word)} {sense(word).gloss}{remark}"
  })

  expect listing.contains("You have given the yard {@adopted.size} of the 31 words")

  rows = reply_to(session, "grid").lines().map(line => "{line}")
  cells =
    rows.filter(row => row.get(3) == '-').flat_map(row => row[20..].words().map(cell => "{cell}"))
  expect cells.filter(cell => cell != ".").sorted()
    == noted.map(word => @yard_word(word) + if @is_irregular(word) { "*" } else { "" }).sorted()
}

type Form = coined | yard
type Aside = words | grid | ship | job | hint | help

type Move =
  | say(Word, Form)
  | say_irregular(Irregular, Form)
  | say_answer(Job, choice: u8)  // early, late or in its turn
  | solve(choice: u8)
  | split(Word, Form)
  | split_answer
  | aside(Aside)
  | mumble(Mumble)

table Mumble   | line: Str {
  english      | "oven"
  strange_root | "mibatuz"
  misbuilt     | "mikadar"
  two_words    | "mikadur torib"
  silence      | ""
}

fn Model.spelled(self, word: Word, form: Form) -> Text {
  if form == :coined { @coinage(word) } else { @yard_word(word) }
}

fn Model.answer(self, job: Job, choice: u8) -> Text {
  (listed, _) = answers_to(job)[choice % answers_to(job).size]
  word = all_words().first_where(word => phrasebook.coinage(word) == listed) else panic("unlisted")
  @coinage(word)
}

fn Model.line(self, move: Move, job: Job) -> Text {
  match move {
    :say(word, form) => @spelled(word, form)
    :say_irregular(irregular, form) => @spelled(irregular.word(), form)
    :say_answer(other, choice) => @answer(other, choice)
    :solve(choice) => @answer(job, choice)
    :split(word, form) => "split {@spelled(word, form)}"
    :split_answer => "split {@answer(job, 0)}"
    :aside(aside) => aside.name
    :mumble(mumble) => mumble.line
  }
}

// Makes the moves, and then finishes whichever jobs are left.
fn play(yard: Yard, moves: [Move], start: Job = :keel) {
  var session = Session.new(yard, start)
  var model = Model { spellings: phrasebook.spellings_in(yard) }
  var reply = ""
  model.overhear()
  while model.job() is some(earlier) and earlier != start {
    model.skipped.push(earlier)
    model.jobs_done += 1
    model.overhear()
  }

  model.expect_reminder(session.opening())
  model.expect_state(session)
  for move in moves + List.filled(Job.all.size, Move.solve(0)) {
    job = model.job() else break
    line = model.line(move, job)
    said =
      all_words().first_where(word => line == model.coinage(word) or line == model.yard_word(word))
    news = if said is some(word) { model.say(word) } else { News {} }
    reply = session.respond(line)
    expect fits_the_screen(reply)
    model.expect_news(reply, news)
    model.expect_reminder(reply)
    model.expect_state(session)
  }

  // The ending lists what was adopted, oldest first.
  wall = if model.adopted.is_empty() { "." } else { ", but your words stay on the yard wall:" }
  (_, some(ending)) =
    reply.cut_text("The ship sails on the evening tide{wall}\n") else panic("the game didn't end")
  expect entries(ending) == model.adopted.map(word => "{model.yard_word(word)} {sense(word).gloss}")
}

test "the screen agrees with a plain model of the game" (start: Job, moves: List<Move>) {
  play(1, List.filled(Int(start), Move.solve(0)) + moves)
}

test "the screen agrees with the model in any yard" (yard: Yard, start: Job, moves: List<Move>) {
  play(yard, List.filled(Int(start), Move.solve(0)) + moves)
}

test "the screen agrees with the model after a later start" (
  yard: Yard,
  start: Job,
  moves: List<Move>,
) {
  play(yard, moves, start)
}

test "from every job, the answers alone lead to the launch" {
  play(each(1, 2, 3, 4), [], each(Job.all))
}

test "a player can say every word in the language, and the ship is still launched" {
  words = all_words().filter(word => not finishes(:launch, word))
  yard = each(1, 2, 3, 4, 999)
  play(yard, words.map(word => Move.say(word, :coined)) + words.map(word => Move.say(word, :yard)))
}

test "from every job, a player can say every word that doesn't finish it, and then go on" {
  start = each(Job.all)
  words = all_words().filter(word => not finishes(start, word))
  play(each(1, 2, 3), words.map(word => Move.say(word, :coined)), start)
}
