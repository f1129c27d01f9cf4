// Returns the reply on one line, so that a test doesn't depend on where it wraps.
fn Session.reply(edit self, line: Str) -> Text { @respond(line).words().list().join(" ") }

test "a coinage is interpreted, and brought" {
  var session = Session.new()
  expect session.reply("mizaluf")
    == "\"Mizaluf,\" says the shipwright. \"A tool for sewing. That's a needle.\" "
      + "She brings a needle that you could moor a dinghy to."
}

test "the regular form of an irregular word is understood, and corrected" {
  var session = Session.new()
  reply = session.reply("mitavvul")
  expect reply.contains("we say tavu.") and reply.contains("She brings a lantern")
  expect not session.reply("tavu").contains("we say")
}

test "she says how much of a strange word she could follow" {
  var session = Session.new()
  expect session.reply("mibattuz").contains("It's a tool for making something do b-t-z.")
  expect session.reply("mikadar").contains("I hear k-d-r in that, so it's about cutting.")
  expect session.reply("saw").contains("shrugs")
}

test "any bytes get a reply of plain text that fits the screen" (line: List<u8>) {
  var session = Session.new()
  reply = session.respond(line)
  expect not reply.is_blank()
  expect reply.lines().all(row => row.size <= 78 and row.bytes.all(byte => ' ' <= byte <= '~'))
}
