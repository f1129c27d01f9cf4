// The rules of a sitting as a whole. What a reply says is tested beside the module that writes it.
import ./lexicon { Irregular }
import ./phrasebook { walkthrough }
import ./playing { enter, played_up_to }
import ./screen { fits_the_screen }

// --- From job to job

test "a finished job leads to the next" {
  var session = Session.new()
  expect session.opening().contains("Ask me for a saw.")
  reply = enter(edit session, "mikadur")
  expect reply.contains("you have a keel") and reply.contains("tarab to carry.")
  expect reply.ends_with(enter(edit session, "job"))
}

test "the game is over when the ship is launched, and no sooner" {
  var session = Session.new()
  for word in walkthrough {
    expect not session.is_over
    _ = enter(edit session, word)
  }

  expect session.is_over
}

// --- Lines that change nothing

test "looking things up, and lines that aren't understood, leave the game as it was" {
  var session = played_up_to(:planks)
  was = copy session.game
  _ = session.respond(
    each("grid", "words", "job", "ship", "hint", "help", "", "two words", "oven", "mibatuz")
  )
  expect session.game == was and not session.is_over
}

test "splitting a word doesn't say it" {
  var session = Session.new()
  word = each("mikadur", "mitarub")  // the first job's answer, and a useful word
  expect enter(edit session, "split {word}").starts_with("{word} ")
  expect session.game == Game.new(lexicon.original)
}

// --- Whatever is typed

test "any bytes get a reply of plain text that fits the screen" (line: List<u8>) {
  var session = Session.new()
  reply = session.respond(line)
  expect not reply.is_blank() and fits_the_screen(reply)
  expect reply.lines().all(row => row.bytes.all(byte => ' ' <= byte <= '~'))
}

type Move = coin(Word) | repeat(Word) | solve | words | grid | ship | job | hint

fn Move.line(self, session: Session) -> Text {
  match self {
    :coin(word) => lexicon.original.spell_regular(word)
    :repeat(word) => lexicon.original.spell(word)
    :solve => walkthrough[session.game.jobs_done]
    :words => "words"
    :grid => "grid"
    :ship => "ship"
    :job => "job"
    :hint => "hint"
  }
}

test "however the game is played, irregular words keep their forms and the ship can be launched" (
  start: Job,
  moves: List<Move>,
) {
  var session = played_up_to(start)
  for move in moves + List.filled(Job.all.size, Move.solve) {
    if session.is_over { break }
    reply = session.respond(move.line(session))
    expect fits_the_screen(reply)

    // A hint shows how the rules would build the word. The shipwright repeats what was said, but
    // only to open her reply, where it has a capital.
    if move == :hint { continue }
    for irregular in Irregular.all {
      expect not reply.contains(lexicon.original.spell_regular(irregular.word()))
    }
  }

  expect session.is_over
}
