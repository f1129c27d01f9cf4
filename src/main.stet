// Three Letters Build a Ship: a game of coining words, played a line at a time.
import io
import ./session { Session }

fn main() {
  var session = Session.new(), input = io.stdin()
  io.write_stdout(session.opening())
  while not session.is_over {
    line = input.read_line() else return
    io.write_stdout(session.respond(line))
  }
}
