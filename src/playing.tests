// Helpers for the tests that play a sitting.
import ./jobs { Job }
import ./lexicon { Word }
import ./phrasebook { walkthrough }
import ./screen { unwrapped }
import ./session { Session }
import ./yards { Yard }

// Types a line, and returns the reply unwrapped.
pub fn enter(edit session: Session, line: Str) -> Text { unwrapped(session.respond(line)) }

pub fn first_answer(job: Job) -> Word { job.script().answers[0].word }

// Says the first answer to the job in hand, as the yard says it, and returns the reply.
pub fn finish_job(edit session: Session) -> Text {
  job = session.game.job() else panic("the ship has been launched")
  session.respond(session.game.language.spell(first_answer(job)))
}

// Plays yard 1 from its first job, and says any `tried_first` before the answers. This isn't the
// game that `--job` gives: here the earlier answers have been said, and some of them adopted.
pub fn played_up_to(job: Job, tried_first: [Str] = []) -> Session {
  var session = Session.new()
  for word in tried_first { _ = session.respond(word) }
  for word in walkthrough[..Int(job)] { _ = session.respond(word) }
  expect session.game.job() == job
  session
}

// Runs the test once for each quarter of the 999 yards. A time limit is for one run, so a test
// that's slow in each yard gets four times as long to try them all.
pub fn each_quarter_of_the_yards() -> List<Yard> {
  var all = List<Yard>()
  for yard in 1..=999 { all.push(yard) }
  each(all.chunks(250).map(quarter => copy quarter))
}
