// Three Letters Build a Ship: a game of coining words, played a line at a time.
must not panic

import cli
import io
import ./jobs { Job, JobNumber }
import ./session { Session }
import ./yards { Yard }

// Three Letters Build a Ship: coin words in a shipyard's language, until the ship is launched.
data Options {
  yard: Yard = 1,      // start in yard N, from 1 to 999. Each has a language of its own
  job: JobNumber = 1,  // start at job N, from 1 to 13. The earlier jobs count as done
}

Options is cli.Cli { yard as "--yard N", job as "--job N" }

fn main() -> u8 {
  // A game is played just when the arguments are right, and in the yard and at the job they name.
  claim before play(yard, start) {
    last cli.read<Options> returned options
      and yard == options.yard
      and start.number() == options.job
  }

  claim after cli.read<Options> returned _ { play called }
  claim play.calls.size <= 1

  options = cli.read<Options>("three-letters", reject_repeats: true) catch e {
    return cli.report(e)
  }

  play(options.yard, Job.numbered(options.job))
  0
}

fn play(yard: Yard, start: Job) {
  claim before Session.new(in_yard, at_job) { in_yard == yard and at_job == start }

  // There's one sitting: each line is answered by the session that answered the line before.
  claim before Session.respond(session, _) {
    not Session.respond called
      or (last Session.respond(previous, _) returned _ and identical(session, previous))
  }

  // What's answered is the line that was just typed.
  claim before Session.respond(_, line) {
    last io.Reader.read_line returned some(typed) and line == typed
  }

  // No line is skipped, and the program only stops when the sitting or the input is over.
  claim after io.Reader.read_line returned some(typed) { Session.respond(line: typed) called }
  claim if succeeds {
    io.Reader.read_line returned none
      or any Session.respond(session, _) returned _ { session.is_over }
  }

  // The opening and every reply are written out whole.
  claim Session.opening called
  claim after Session.opening returned opening { io.write_stdout(opening.bytes) called }
  claim after Session.respond returned reply { io.write_stdout(reply.bytes) called }

  var session = Session.new(yard, start), input = io.stdin()
  io.write_stdout(session.opening())
  while not session.is_over {
    line = input.read_line() else return
    io.write_stdout(session.respond(line))
  }
}
